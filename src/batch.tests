// Whether two batches are the same, apart from their copiers and their arenas' unused bytes.
fn Batch.matches(self, other: Batch) -> Bool {
  (@size, @kinds) == (other.size, other.kinds)
    and @chunks.map(chunk => (chunk.cells, chunk.nulls))
      == other.chunks.map(chunk => (chunk.cells, chunk.nulls))
    and @arena.bytes[arena.margin..][..@arena.used]
      == other.arena.bytes[arena.margin..][..other.arena.used]
}

test "a null keeps its place in each kind of column" {
  var batch = Batch.new([:decimal(2), :float, :text])
  batch.add_row([:null, :null, :null])
  batch.add_row([:decimal(1999), :float(0.5), :text("Ann")])
  expect batch.size == 2
  expect batch.chunks.all(chunk => chunk.is_null(0) and not chunk.is_null(1))
  expect batch.chunks[0].cells[..2] == [0, 1999]
    and batch.chunks[1].cells[..2] == [0, F64(0.5).bits()]
  handles = batch.chunks[2].cells
  expect batch.arena.get(handles[0]) == [] and batch.arena.get(handles[1]) == "Ann".bytes
}

test "a row that doesn't match the columns is refused whole" {
  var batch = Batch.new([:int, :text, :float])
  for row in 0..each(0, 1, 63, 64, 65) { batch.add_row([:int(row), :null, :float(1.0)]) }
  before = copy batch
  expect batch.add_row([:int(1)]) fails :wrong_count(3, 1)
  expect batch.add_row([:int(1), :bytes([0xff]), :null]) fails :wrong_kind(1)
  expect batch.add_row([:decimal(1), :null, :null]) fails :wrong_kind(0)
  expect batch.add_row([:null, :text("Ann"), :int(1)]) fails :wrong_kind(2)
  expect batch.matches(before)
}

test "a cleared batch is as good as new" {
  var batch = Batch.new([:int, :float, :bytes])
  batch.add_row([:null, :float(1.0), :bytes([1, 2])])
  batch.clear()
  expect batch.matches(Batch.new([:int, :float, :bytes]))
}
