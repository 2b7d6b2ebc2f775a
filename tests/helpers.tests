import rowbind { Batch, Binding, Cursor, Indicator, Kind, Plan, Storage, Trouble, Value }

// Buffers start out full of this, which shows any byte that a fetch has written.
pub const untouched: u8 = 0xaa

pub fn batch_of(kind: Kind, values: [Value]) -> Batch {
  var batch = Batch.new([kind])
  for value in values { batch.add_row([value]) }
  batch
}

pub data Delivered { field: List<u8>, indicator: Int, trouble: Trouble? }

// Fetches a single value into a field that has an indicator.
pub fn deliver(kind: Kind, value: Value, storage: Storage) -> Delivered {
  indicator = Indicator { offset: 0, storage: :int64 }
  plan = Plan.new([kind], [Binding { column: 0, storage, offset: 8, stride: 0, indicator }], 1)
  batch = batch_of(kind, [value])
  var cursor = Cursor.new(plan, batch), buffer = List.filled(plan.buffer_size(), untouched)
  report = cursor.fetch(edit buffer) else panic("the batch has a row")
  Delivered {
    field: buffer[8..],
    indicator: Int.wrap(buffer.load_le64(0)),
    trouble: report.problems.first()?.trouble,
  }
}

pub fn stored(field: [u8]) -> Delivered {
  Delivered { field, indicator: field.size, trouble: none }
}

pub fn stored_int(number: i128, storage: Storage) -> Delivered {
  stored(List.filled_by(storage.width(), byte => u8.wrap(number >> (8 * byte))))
}

pub fn rejected(trouble: Trouble, storage: Storage) -> Delivered {
  Delivered { field: List.filled(storage.width(), u8(0)), indicator: -2, trouble }
}
