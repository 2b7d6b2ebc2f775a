import rowbind { Batch, Binding, Cursor, Indicator, Kind, Plan, Problem, Storage, Trouble, Value }
import ./plain { Row, status_of }

// Buffers start out full of this, which shows any byte that a fetch has written.
pub const untouched: u8 = 0xaa

pub fn batch_of(kind: Kind, values: [Value]) -> Batch {
  var batch = Batch.new([kind])
  for value in values { batch.add_row([value]) }
  batch
}

pub data Delivered { field: List<u8>, indicator: Int, trouble: Trouble? }

// Fetches a single value into a field that has an indicator.
pub fn deliver(kind: Kind, value: Value, storage: Storage) -> Delivered {
  indicator = Indicator { offset: 0, storage: :int64 }
  plan = Plan.new([kind], [Binding { column: 0, storage, offset: 8, stride: 0, indicator }], 1)
  batch = batch_of(kind, [value])
  var cursor = Cursor.new(plan, batch), buffer = List.filled(plan.buffer_size(), untouched)
  report = cursor.fetch(edit buffer) else panic("the batch has a row")
  Delivered {
    field: buffer[8..],
    indicator: Int.wrap(buffer.load_le64(0)),
    trouble: report.problems.first()?.trouble,
  }
}

pub fn stored(field: [u8]) -> Delivered {
  Delivered { field, indicator: field.size, trouble: none }
}

pub fn stored_int(number: i128, storage: Storage) -> Delivered {
  stored(List.filled_by(storage.width(), byte => u8.wrap(number >> (8 * byte))))
}

pub fn rejected(trouble: Trouble, storage: Storage) -> Delivered {
  Delivered { field: List.filled(storage.width(), u8(0)), indicator: -2, trouble }
}

// Fetches all the rows, and compares every byte, status and problem with the plain version's.
// `spare_bytes` says how much longer each buffer is than it has to be.
pub fn expect_same_as_plain(
  kinds: [Kind],
  rows: [List<Value>],
  bindings: [Binding],
  capacity: Size,
  spare_bytes: [Int],
) {
  var batch = Batch.new(kinds)
  for values in rows { batch.add_row(values) }
  plan = Plan.new(kinds, bindings, capacity)
  var buffers = List.filled_by(
    spare_bytes.size,
    buffer => List.filled(plan.buffer_size(buffer) + spare_bytes[buffer], u8(0xaa)),
  )
  var expected = copy buffers, cursor = Cursor.new(plan, batch)
  for first_row in 0..rows.size by capacity {
    report = cursor.fetch_many(edit buffers) else panic("there are rows left")
    expect report.first_row == first_row
    expect report.statuses.size == min(capacity, rows.size - first_row)
    var problems = List<Problem>()
    for record, status in report.statuses {
      row = Row { index: first_row + record, kinds, values: rows[first_row + record] }
      found = row.deliver(bindings, record, edit expected)
      expect status == status_of(found)
      problems.append(found)
    }

    expect buffers == expected
    expect report.problems == problems
  }

  expect cursor.fetch_many(edit buffers) is none
}
