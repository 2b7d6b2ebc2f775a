// The rows that a query returned. They're kept in pages of 64, and by column within a page, so that
// a fetch can run one conversion over many rows without looking at each value's type.

part proofs/batch

import ./arena { Arena, is_written, keeps_values, short_size_of, try_write }
import ./copying { copy_bytes, copy_short, max_short, min_short }

// How many of a decimal's digits come after the point. 10^18 is the largest power of ten in an Int.
pub type Scale = Int where 0 <= it <= 18

// The type of a result column.
pub type Kind = int | decimal(Scale) | float | text | bytes | date | timestamp

// A decimal is a count of its column's smallest unit, so with a scale of 2, 1999 stands for 19.99.
pub type Value =
  | null
  | int(Int)
  | decimal(Int)
  | float(F64)
  | text(Str)
  | bytes([u8])
  | date(Int)       // Days since 1970-01-01.
  | timestamp(Int)  // Microseconds since that day's midnight.

pub type BadRow = wrong_count(expected: Size, found: Size) | wrong_kind(column: Size)

BadRow is Shown {
  fn text(self) -> Text {
    match self {
      :wrong_count(expected, found) => "the row has {found} values for {expected} columns"
      :wrong_kind(column) => "the value for column {column} isn't of that column's kind"
    }
  }
}

pub const page_size = 64

// A row's position in its page.
pub type Lane = Int where 0 <= it < page_size

// One column of one page. A cell has the bits of a number, or a handle for the batch's arena. A
// null has a cell of 0, and its lane's bit is set in `nulls`. A lane with no row may have any cell.
pub data Chunk {
  cells: [u64; page_size] = [0; page_size],
  nulls: u64 = 0,
  kind: Kind,
  // Whether the page before had short text in this column. It only affects speed.
  expects_short_text: Bool = false,
}

pub inline fn Chunk.is_null(self, lane: Lane) -> Bool { (@nulls >> lane) & 1 == 1 }

// A value as a batch keeps it: the bits of a number, or the bytes of a text.
pub spec type Datum = null | number(u64) | string([u8])

pub spec fn Datum.bytes(self) -> [u8] {
  if self is :string(bytes) { bytes } else { [] }
}

pub spec fn Chunk.datum(self, lane: Int, arena: Arena) -> Datum {
  if not (0 <= lane < page_size) or has_bit(@nulls, lane) { return :null }
  if @kind is :text | :bytes { :string(arena.value(@cells[lane])) } else { :number(@cells[lane]) }
}

pub spec fn datum_for(value: Value) -> Datum {
  match value {
    :null => :null
    :int(number) | :decimal(number) | :date(number) | :timestamp(number) =>
      :number(u64.wrap(number))
    :float(number) => :number(number.bits())
    :text(text) => :string(text.bytes)
    :bytes(bytes) => :string(bytes)
  }
}

// Whether a lane's text or bytes, if it has any, are in the arena.
pub spec fn Chunk.is_backed(self, lane: Int, arena: Arena) -> Bool {
  @kind is not :text | :bytes or (0 <= lane < page_size and arena.has(@cells[lane]))
}

inline fn Chunk.put_null(edit self, lane: Lane) {
  claim @follows(old self, lane) and has_bit(@nulls, lane) and @cells[lane] == 0

  @cells[lane] = 0
  @nulls |= u64(1) << lane
}

fn Chunk.forget_null(edit self, lane: Lane) {
  claim @follows(old self, lane) and not has_bit(@nulls, lane)

  @nulls &= ~(u64(1) << lane)
}

pub type Batch {
  kinds: List<Kind>,
  // Each page has a chunk for each column. There may be spare pages after the last row's.
  chunks: List<Chunk>,
  arena: Arena,
  pub readonly size: Size,
}
  claim @arena.has_margins()
  claim @size.ceil_div(page_size) * @kinds.size <= @chunks.size
  claim every index, chunk in @chunks {
    not @kinds.is_empty()
      and chunk.kind == @kinds[index % @kinds.size]
      and chunk.is_sound()
      and chunk.are_backed(lanes_in_use(index, @size, @kinds.size), @arena)
  }
  // No null is waiting for a row that's yet to come. A page's nulls are reset when it's started.
  claim every index, chunk in @chunks {
    lanes = lanes_in_use(index, @size, @kinds.size)
    lanes == 0 or chunk.has_no_null_from(lanes)
  }

pub spec fn datum_at(batch: Batch, row: Int, column: Int) -> Datum {
  chunk = batch.chunks.get(row / page_size * batch.kinds.size + column) else return :null
  chunk.datum(row % page_size, batch.arena)
}

pub fn Batch.new(kinds: [Kind]) -> Batch {
  claim result.size == 0 and result.kinds == kinds

  Batch { kinds, chunks: [], arena: Arena.new(), size: 0 }
}

// Adds a row, which has a value for each column. A row that's refused changes nothing.
pub inline fn Batch.add_row(edit self, values: [Value]) fails BadRow {
  claim @size == old @size + if fails { 0 } else { 1 }
  claim if fails { @has_rows_of(old self) }
  claim succeeds == is_row(values, @kinds)
  claim @kinds == old @kinds

  // The new row has just its own values, whatever was refused or cleared before it.
  claim if succeeds {
    every column, value in values { datum_at(self, old @size, column) == datum_for(value) }
  }

  claim every row in 0..old @size {
    every column in 0..@kinds.size {
      datum_at(self, row, column) == datum_at(old self, row, column)
    }
  }

  if values.size != @kinds.size { fail :wrong_count(@kinds.size, values.size) }
  lane = @size % page_size
  first = @size / page_size * values.size
  if lane == 0 { @start_page(first) }
  spec before = self
  prove every column in 0..values.size { (first + column) % values.size == column }
  edit page = @chunks[first..first + values.size]
  if not @arena.try_fill((edit space, used) => try_put(values, lane, edit page, edit space, used)) {
    put_slowly(values, lane, edit page, edit @arena)
  }

  proof keeps_values(@arena, before.arena)
  prove every column, chunk in page { chunk.follows(before.chunks[first + column], lane) }
  prove every column, chunk in page {
    chunk.is_backed(lane, @arena) and chunk.datum(lane, @arena) == datum_for(values[column])
  }

  @size += 1
}

spec fn is_row(values: [Value], kinds: [Kind]) -> Bool {
  values.size == kinds.size and every column, value in values { can_hold(kinds[column], value) }
}

// Removes the rows, and keeps their memory for the next ones.
pub fn Batch.clear(edit self) {
  claim @size == 0 and @kinds == old @kinds

  @arena.clear()
  @size = 0
}

// These aren't methods, so that the package's users don't get them along with Batch.
pub fn kinds_of(batch: Batch) -> [Kind] { batch.kinds }
pub fn arena_of(batch: Batch) -> read Arena { batch.arena }

// Returns the chunk that has a row's value for each column.
pub fn page_of(batch: Batch, row: Size) -> [Chunk] {
  claim result.size == batch.kinds.size
  claim if row < batch.size {
    every column, chunk in result {
      chunk.kind == batch.kinds[column]
        and every lane in 0..min(page_size, batch.size - row + row % page_size) {
          chunk.is_backed(lane, batch.arena)
            and chunk.datum(lane, batch.arena)
              == datum_at(batch, row - row % page_size + lane, column)
        }
    }
  }

  batch.chunks.chunk(row / page_size, batch.kinds.size)
}

// Readies the page whose chunks begin at `first`.
fn Batch.start_page(edit self, first: Size) {
  proved require @size % page_size == 0 and first == @size / page_size * @kinds.size
  claim @chunks.size >= (old @chunks).size
  claim every index in first..first + @kinds.size {
    index < @chunks.size and @chunks[index].nulls == 0
  }

  claim every index, chunk in old @chunks { index >= first or @chunks[index] == chunk }

  if first == @chunks.size {
    for kind in @kinds { @chunks.push(Chunk { kind }) }
  }

  for index in first..first + @kinds.size {
    @chunks[index].expects_short_text = first > 0 and @chunks[index - @kinds.size].has_short_text()
    @chunks[index].nulls = 0
  }
}

// Judges by the first few rows.
fn Chunk.has_short_text(self) -> Bool {
  @kind is :text and @cells[..8].all(handle => short_size_of(handle) <= max_short)
}

// Stores a row, and returns how much of the space is then used. Gives up partway if a value is of
// the wrong kind, or the arena can't take it at once. A match would be slower than these tests.
inline fn try_put(
  values: [Value],
  lane: Lane,
  edit page: [Chunk],
  edit space: [u8],
  used: Size,
) -> Size? {
  require page.size == values.size
  proved require every chunk in page { chunk.is_sound() and not has_bit(chunk.nulls, lane) }
  proved require used <= space.size
  claim every column, chunk in page { chunk.follows((old page)[column], lane) }
  claim if result is some(end) {
    used <= end <= space.size
      and every column, chunk in page { chunk.has(lane, values[column], space[..end]) }
  }

  claim every at in 0..min(used, space.size) { space[at] == (old space)[at] }

  var end = used
  for column, edit chunk in page {
    value = values[column]
    if value is :text(text) {
      if chunk.expects_short_text and min_short <= text.size <= max_short {
        chunk.cells[lane] = try try_write(edit space, edit end, text, copy_short)
      } else {
        if chunk.kind is not :text { return none }
        chunk.cells[lane] = try try_write(edit space, edit end, text, copy_bytes)
      }
    } else if value is :int(number) {
      if chunk.kind is not :int { return none }
      chunk.cells[lane] = u64.wrap(number)
    } else if chunk.kind is :decimal(_) and value is :decimal(units) {
      chunk.cells[lane] = u64.wrap(units)
    } else if chunk.kind is :float and value is :float(real) {
      chunk.cells[lane] = real.bits()
    } else if value is :null {
      chunk.put_null(lane)
    } else if chunk.kind is :bytes and value is :bytes(bytes) {
      chunk.cells[lane] = try try_write(edit space, edit end, bytes, copy_bytes)
    } else if chunk.kind is :date and value is :date(days) {
      chunk.cells[lane] = u64.wrap(days)
    } else if chunk.kind is :timestamp and value is :timestamp(micros) {
      chunk.cells[lane] = u64.wrap(micros)
    } else {
      return none
    }
  }

  end
}

// Takes over a row that try_put gave up on.
fn put_slowly(values: [Value], lane: Lane, edit page: [Chunk], edit arena: Arena) fails BadRow {
  proved require page.size == values.size and arena.has_margins()
  claim succeeds == every column, value in values { can_hold((old page)[column].kind, value) }
  claim every column, chunk in page { chunk.follows((old page)[column], lane) }
  claim if fails {
    identical(arena, old arena) and every chunk in page { not has_bit(chunk.nulls, lane) }
  } else {
    arena.extends(old arena) and every column, chunk in page {
      chunk.is_backed(lane, arena) and chunk.datum(lane, arena) == datum_for(values[column])
    }
  }

  // If the row is refused, its nulls mustn't pass to the next one.
  for edit chunk in page { chunk.forget_null(lane) }
  for column, value in values {
    if not can_hold(page[column].kind, value) { fail :wrong_kind(column) }
  }

  for column, edit chunk in page {
    match values[column] {
      :null => chunk.put_null(lane)
      :int(number) | :decimal(number) | :date(number) | :timestamp(number) =>
        chunk.cells[lane] = u64.wrap(number)
      :float(number) => chunk.cells[lane] = number.bits()
      :text(text) => chunk.cells[lane] = arena.add(text)
      :bytes(bytes) => chunk.cells[lane] = arena.add(bytes)
    }
  }
}

pub table can_hold(kind: Kind, value: Value) -> Bool {
  _           | :null         => true
  :int        | :int(_)       => true
  :decimal(_) | :decimal(_)   => true
  :float      | :float(_)     => true
  :text       | :text(_)      => true
  :bytes      | :bytes(_)     => true
  :date       | :date(_)      => true
  :timestamp  | :timestamp(_) => true
  _           | _             => false
}
