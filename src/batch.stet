// The rows that a query returned. They're kept in pages of 64, and by column within a page, so that
// a fetch can run one conversion over many rows without looking at each value's type.

import ./arena { Arena }
import ./copying { Copier }

// How many of a decimal's digits come after the point. 10^18 is the largest power of ten in an Int.
pub type Scale = Int where 0 <= it <= 18

// The type of a result column.
pub type Kind = int | decimal(Scale) | float | text | bytes

// A decimal is a count of its column's smallest unit, so with a scale of 2, 1999 stands for 19.99.
pub type Value = null | int(Int) | decimal(Int) | float(F64) | text(Str) | bytes([u8])

pub type BadRow = wrong_count(expected: Size, found: Size) | wrong_kind(column: Size)

BadRow is Shown {
  fn text(self) -> Text {
    match self {
      :wrong_count(expected, found) => "the row has {found} values for {expected} columns"
      :wrong_kind(column) => "the value for column {column} isn't of that column's kind"
    }
  }
}

pub const page_size = 64

// A row's position in its page.
pub type Lane = Int where 0 <= it < page_size

// One column of one page. A cell has the bits of a number, or a handle for the batch's arena. A
// null has a cell of 0, and its lane's bit is set in `nulls`.
pub data Chunk {
  cells: [u64; page_size] = [0; page_size],
  nulls: u64 = 0,
  kind: Kind,
  copier: Copier = Copier.new(),
}

pub inline fn Chunk.is_null(self, lane: Lane) -> Bool { (@nulls >> lane) & 1 == 1 }

pub type Batch {
  kinds: List<Kind>,
  // Each page has a chunk for each column.
  chunks: List<Chunk>,
  arena: Arena,
  pub readonly size: Size,
}

pub fn Batch.new(kinds: [Kind]) -> Batch {
  Batch { kinds, chunks: [], arena: Arena.new(), size: 0 }
}

// Adds a row, which has a value for each column. A row that's refused changes nothing.
pub simd fn Batch.add_row(edit self, values: [Value]) fails BadRow {
  claim @size == old @size + if fails { 0 } else { 1 }

  if values.size != @kinds.size { fail :wrong_count(@kinds.size, values.size) }
  lane = @size % page_size
  if lane == 0 { @add_page() }
  @arena.prefetch()
  used = @arena.used
  var next: Size = 0
  while put_values(values, next, lane, edit @chunks[@chunks.size - values.size..], edit @arena)
      is some(column) {
    edit chunk = @chunks[@chunks.size - values.size + column]
    match values[column] {
      :text(text) if chunk.kind is :text => chunk.cells[lane] = @arena.add(text)
      :bytes(bytes) if chunk.kind is :bytes => chunk.cells[lane] = @arena.add(bytes)
      else => {
        @take_back(lane, used)
        fail :wrong_kind(column)
      }
    }

    next = column + 1
  }

  @size += 1
}

// Removes the rows, and keeps their memory for the next ones.
pub fn Batch.clear(edit self) {
  @chunks.clear()
  @arena.rewind(0)
  @size = 0
}

// These aren't methods, so that the package's users don't get them along with Batch.
pub fn kinds_of(batch: Batch) -> [Kind] { batch.kinds }
pub fn arena_of(batch: Batch) -> read Arena { batch.arena }

// Returns the chunk that has a row's value for each column.
pub fn page_of(batch: Batch, row: Size) -> [Chunk] {
  batch.chunks.chunk(row / page_size, batch.kinds.size)
}

fn Batch.add_page(edit self) {
  for kind in @kinds { @chunks.push(Chunk { kind }) }
}

// Stores a row's values from column `first` on. If one is of the wrong kind or needs more room, it
// stops and returns that column. It makes no calls, so that its variables can stay in registers,
// and it isn't a match, whose jump is slower than these tests.
inline fn put_values(
  values: [Value],
  first: Size,
  lane: Lane,
  edit page: [Chunk],
  edit arena: Arena,
) -> Size? {
  require page.size == values.size

  for column in first..values.size {
    value = values[column]
    edit chunk = page[column]
    if chunk.kind is :text and value is :text(text) {
      chunk.cells[lane] = arena.try_add(text, edit chunk.copier) else return column
    } else if chunk.kind is :int and value is :int(number) {
      chunk.cells[lane] = u64.wrap(number)
    } else if chunk.kind is :decimal(_) and value is :decimal(units) {
      chunk.cells[lane] = u64.wrap(units)
    } else if chunk.kind is :float and value is :float(real) {
      chunk.cells[lane] = real.bits()
    } else if value is :null {
      chunk.nulls |= u64(1) << lane
    } else if chunk.kind is :bytes and value is :bytes(bytes) {
      chunk.cells[lane] = arena.try_add(bytes, edit chunk.copier) else return column
    } else {
      return column
    }
  }

  none
}

// Undoes the part of a refused row that was stored. That's quicker than checking each row first.
fn Batch.take_back(edit self, lane: Lane, used: Size) {
  last_page = @chunks.size - @kinds.size
  for edit chunk in @chunks[last_page..] {
    chunk.cells[lane] = 0
    chunk.nulls &= ~(u64(1) << lane)
  }

  if lane == 0 { @chunks.truncate(last_page) }
  @arena.rewind(used)
}
