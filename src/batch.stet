// The rows that a query returned. They're kept by column, so that a fetch can run one conversion
// over many rows without looking at each value's type.

// How many of a decimal's digits come after the point. 10^18 is the largest power of ten in an Int.
pub type Scale = Int where 0 <= it <= 18

// The type of a result column.
pub type Kind = int | decimal(Scale) | float | text | bytes

// A decimal is a count of its column's smallest unit, so with a scale of 2, 1999 stands for 19.99.
pub type Value = null | int(Int) | decimal(Int) | float(F64) | text(Str) | bytes([u8])

pub type BadRow = wrong_count(expected: Size, found: Size) | wrong_kind(column: Size)

BadRow is Shown {
  fn text(self) -> Text {
    match self {
      :wrong_count(expected, found) => "the row has {found} values for {expected} columns"
      :wrong_kind(column) => "the value for column {column} isn't of that column's kind"
    }
  }
}

// Only the lists for the column's kind are used. A null is held as 0 or as no bytes, so a row has
// the same index in each list.
pub type Column {
  pub readonly kind: Kind,
  pub readonly is_null: List<Bool> = [],
  pub readonly has_nulls: Bool = false,
  pub readonly ints: List<Int> = [],
  pub readonly floats: List<F64> = [],
  // Row i's text or bytes are heap[bounds[i]..bounds[i + 1]].
  pub readonly heap: List<u8> = [],
  pub readonly bounds: List<Size> = [0],
}

pub type Batch { columns: List<Column>, pub readonly size: Size }

pub fn Batch.new(kinds: [Kind]) -> Batch {
  Batch { columns: kinds.map(kind => Column { kind }), size: 0 }
}

// Adds a row, which has a value for each column. A row that's refused changes nothing.
pub fn Batch.add_row(edit self, values: [Value]) fails BadRow {
  claim if fails { identical(self, old self) } else { @size == old @size + 1 }

  if values.size != @columns.size { fail :wrong_count(@columns.size, values.size) }
  for index, value in values {
    if not can_hold(@columns[index].kind, value) { fail :wrong_kind(index) }
  }

  for index, value in values { @columns[index].push(value) }
  @size += 1
}

// Removes the rows, and keeps their memory for the next ones.
pub fn Batch.clear(edit self) {
  for edit column in @columns { column.clear() }
  @size = 0
}

// This isn't a method, so that the package's users don't get it along with Batch.
pub fn columns_of(batch: Batch) -> [Column] { batch.columns }

// Returns a row's value in a column of text or bytes.
pub fn Column.bytes_at(self, row: Size) -> [u8] { @heap[@bounds[row]..@bounds[row + 1]] }

table can_hold(kind: Kind, value: Value) -> Bool {
  _           | :null       => true
  :int        | :int(_)     => true
  :decimal(_) | :decimal(_) => true
  :float      | :float(_)   => true
  :text       | :text(_)    => true
  :bytes      | :bytes(_)   => true
  _           | _           => false
}

fn Column.push(edit self, value: Value) {
  @is_null.push(value is :null)
  match value {
    :null => @push_null()
    :int(number) | :decimal(number) => @ints.push(number)
    :float(number) => @floats.push(number)
    :text(text) => @push_bytes(text)
    :bytes(bytes) => @push_bytes(bytes)
  }
}

fn Column.push_null(edit self) {
  @has_nulls = true
  match @kind {
    :int | :decimal(_) => @ints.push(0)
    :float => @floats.push(0.0)
    :text | :bytes => @push_bytes([])
  }
}

fn Column.push_bytes(edit self, bytes: [u8]) {
  @heap.extend(bytes)
  @bounds.push(@heap.size)
}

fn Column.clear(edit self) {
  @is_null.clear()
  @has_nulls = false
  @ints.clear()
  @floats.clear()
  @heap.clear()
  @bounds.truncate(1)
}
