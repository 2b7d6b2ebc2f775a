// Whether two batches have the same rows, and use the same bytes for them.
fn Batch.matches(self, other: Batch) -> Bool {
  (@size, @kinds) == (other.size, other.kinds)
    and @rows() == other.rows()
    and @arena.bytes[arena.margin..][..@arena.used]
      == other.arena.bytes[arena.margin..][..other.arena.used]
}

fn Batch.rows(self) -> List<List<(u64, Bool)>> {
  List.filled_by(
    @size,
    row => page_of(self, row)
      .map(chunk => (chunk.cells[row % page_size], chunk.is_null(row % page_size))),
  )
}

test "a null keeps its place in each kind of column" {
  var batch = Batch.new([:decimal(2), :float, :text])
  batch.add_row([:null, :null, :null])
  batch.add_row([:decimal(1999), :float(0.5), :text("Ann")])
  expect batch.size == 2
  expect batch.chunks.all(chunk => chunk.is_null(0) and not chunk.is_null(1))
  expect batch.chunks[0].cells[..2] == [0, 1999]
    and batch.chunks[1].cells[..2] == [0, F64(0.5).bits()]
  handles = batch.chunks[2].cells
  expect batch.arena.get(handles[0]) == [] and batch.arena.get(handles[1]) == "Ann".bytes
}

test "a row that doesn't match the columns is refused whole" {
  var batch = Batch.new([:int, :text, :float])
  for row in 0..each(0, 1, 63, 64, 65) { batch.add_row([:int(row), :null, :float(1.0)]) }
  var before = copy batch
  expect batch.add_row([:int(1)]) fails :wrong_count(3, 1)
  expect batch.add_row([:int(1), :bytes([0xff]), :null]) fails :wrong_kind(1)
  expect batch.add_row([:decimal(1), :null, :null]) fails :wrong_kind(0)
  expect batch.add_row([:null, :text("Ann"), :int(1)]) fails :wrong_kind(2)
  expect batch.matches(before)

  // Nor does it leave anything for the next row.
  batch.add_row([:int(7), :null, :float(2.0)])
  before.add_row([:int(7), :null, :float(2.0)])
  expect batch.matches(before)
}

test "a cleared batch is as good as new" {
  var batch = Batch.new([:int, :float, :bytes]), fresh = copy batch
  for _ in 0..130 { batch.add_row([:null, :float(1.0), :bytes([1, 2])]) }
  batch.clear()
  expect batch.matches(fresh)
  for row in 0..each(70, 200) {
    batch.add_row([:int(row), :null, :null])
    fresh.add_row([:int(row), :null, :null])
  }

  expect batch.matches(fresh)
}

test "text is refused by a column of small numbers or short bytes, on any page" {
  (kind, value) = each((Kind.int, Value.int(5)), (Kind.bytes, Value.bytes("short")))
  var batch = Batch.new([kind])
  for _ in 0..70 {
    expect batch.add_row([:text("short")]) fails :wrong_kind(0)
    batch.add_row([value])
  }
}
