import rowbind { Batch, Binding, Cursor, Indicator, Plan, Problem, ShortBuffer, WrongColumns }
import ./helpers { batch_of, untouched }

const x = untouched
const age = Binding { column: 0, storage: :uint8, offset: 1, stride: 2 }

test "rows arrive an array at a time, and spare records are left alone" {
  plan = Plan.new([:int], [age], 2)
  batch = batch_of(:int, [:int(31), :int(32), :int(33)])
  var cursor = Cursor.new(plan, batch), buffer = [x; 5]
  first = try cursor.fetch(edit buffer)
  expect buffer == [x, 31, x, 32, x] and first.first_row == 0 and first.statuses == [:ok, :ok]
  second = try cursor.fetch(edit buffer)
  expect buffer == [x, 33, x, 32, x] and second.first_row == 2 and second.statuses == [:ok]
  expect cursor.fetch(edit buffer) is none
}

test "an indicator tells a zero from a null and from an error" {
  indicator = Indicator { offset: 2, storage: :int16 }
  plan = Plan.new([:int], [Binding { ..age, stride: 4, indicator }], 3)
  batch = batch_of(:int, [:int(0), :null, :int(256)])
  var cursor = Cursor.new(plan, batch), buffer = [x; 12]
  expect cursor.fetch(edit buffer)?.statuses == [:ok, :ok, :failed]
  expect buffer == [x, 0, 1, 0, x, 0, 0xff, 0xff, x, 0, 0xfe, 0xff]
}

test "a null with no indicator fails its own row and no other" {
  plan = Plan.new([:int], [age], 2)
  batch = batch_of(:int, [:int(1), :int(2), :null, :int(4)])
  var cursor = Cursor.new(plan, batch), buffer = [x; 4]
  _ = cursor.fetch(edit buffer)
  report = try cursor.fetch(edit buffer)
  expect buffer == [x, 0, x, 4] and report.statuses == [:failed, :ok]
  expect report.problems
    == [Problem { row: 2, column: 0, record: 0, binding: 0, trouble: :null_without_indicator }]
}

test "a short buffer is refused untouched, and no row is lost" {
  plan = Plan.new([:int], [age], 2)
  batch = batch_of(:int, [:int(7)])
  var cursor = Cursor.new(plan, batch), buffer = [x; 4]
  expect cursor.fetch(edit buffer[..3]) fails ShortBuffer { buffer: 0, size: 3, needed: 4 }
  expect buffer == [x; 4]
  expect cursor.fetch(edit buffer) is not none and buffer == [x, 7, x, x]
}

test "fields and indicators can be in separate buffers" {
  indicator = Indicator { offset: 0, storage: :int16, buffer: 1 }
  plan = Plan.new([:int], [Binding { ..age, indicator }], 2)
  batch = batch_of(:int, [:int(7), :null])
  var cursor = Cursor.new(plan, batch), buffers = List.filled(2, List.filled(4, x))
  expect cursor.fetch(edit buffers[0]) fails ShortBuffer { buffer: 1, size: 0, needed: 4 }
  expect buffers[0] == [x; 4]
  expect cursor.fetch_many(edit buffers)?.statuses == [:ok, :ok]
  expect buffers[0] == [x, 7, x, 0] and buffers[1] == [1, 0, 0xff, 0xff]
}

test "a plan is only for the columns that it was made for" {
  plan = Plan.new([:int], [age], 2)
  batch = each(Batch.new([:decimal(2)]), Batch.new([:int, :int]), Batch.new([]))
  expect Cursor.new(plan, batch) fails WrongColumns {}
}

test "an empty batch has nothing to fetch" {
  plan = Plan.new([:int], [age], 2)
  batch = Batch.new([:int])
  var cursor = Cursor.new(plan, batch), buffer = [x; 4]
  expect cursor.fetch(edit buffer) is none and buffer == [x; 4]
}

test "rows with no columns are still reported, an array at a time" {
  plan = Plan.new([], [], 2)
  expect plan.buffer_size() == 0

  var batch = Batch.new([])
  for _ in 0..3 { batch.add_row([]) }
  var cursor = Cursor.new(plan, batch), buffer = List<u8>()
  first = try cursor.fetch(edit buffer)
  expect first.first_row == 0 and first.statuses == [:ok, :ok] and cursor.next_row == 2
  second = try cursor.fetch(edit buffer)
  expect second.first_row == 2 and second.statuses == [:ok] and cursor.next_row == 3
  expect cursor.fetch(edit buffer) is none
}

test "two cursors that share a plan and a batch each keep their own place" {
  plan = Plan.new([:int], [Binding { ..age, offset: 0, stride: 1 }], 2)
  batch = batch_of(:int, [:int(1), :int(2), :int(3)])
  var first = Cursor.new(plan, batch), first_buffer = [x; 2]
  var second = Cursor.new(plan, batch), second_buffer = [x; 2]
  _ = first.fetch(edit first_buffer)
  _ = second.fetch(edit second_buffer)
  _ = first.fetch(edit first_buffer)
  expect first_buffer == [3, 2] and first.next_row == 3
  expect second_buffer == [1, 2] and second.next_row == 2
}
