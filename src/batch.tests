test "a null keeps its place in each kind of column" {
  var batch = Batch.new([:decimal(2), :float, :text])
  batch.add_row([:null, :null, :null])
  batch.add_row([:decimal(1999), :float(0.5), :text("Ann")])
  expect batch.size == 2
  expect batch.columns.all(column => column.has_nulls and column.is_null == [true, false])
  expect batch.columns[0].ints == [0, 1999] and batch.columns[1].floats == [0.0, 0.5]
  expect batch.columns[2].bytes_at(0) == [] and batch.columns[2].bytes_at(1) == "Ann".bytes
}

test "a row that doesn't match the columns is refused whole" {
  var batch = Batch.new([:int, :text])
  expect batch.add_row([:int(1)]) fails :wrong_count(2, 1)
  expect batch.add_row([:int(1), :bytes([0xff])]) fails :wrong_kind(1)
  expect batch.add_row([:decimal(1), :null]) fails :wrong_kind(0)
  expect batch == Batch.new([:int, :text])
}

test "a cleared batch is as good as new" {
  var batch = Batch.new([:int, :float, :bytes])
  batch.add_row([:null, :float(1.0), :bytes([1, 2])])
  batch.clear()
  expect batch == Batch.new([:int, :float, :bytes])
}
