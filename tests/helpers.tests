import random { Rng }
import rowbind {
  Batch, Binding, Cursor, Indicator, Kind, Plan, Report, StandIn, Storage, Trouble, Value,
}
import ./plain { Fetched, fetch_all, stand_in_bytes }

// Buffers start out full of this, which shows any byte that a fetch has written.
pub const untouched: u8 = 0xaa

pub fn batch_of(kind: Kind, values: [Value]) -> Batch {
  var batch = Batch.new([kind])
  for value in values { batch.add_row([value]) }
  batch
}

pub data Delivered { field: List<u8>, indicator: Int, trouble: Trouble? }

// Fetches a single value into a field that has an indicator.
pub fn deliver(kind: Kind, value: Value, storage: Storage) -> Delivered {
  indicator = Indicator { offset: 0, storage: :int64 }
  plan = Plan.new([kind], [Binding { column: 0, storage, offset: 8, stride: 0, indicator }], 1)
  batch = batch_of(kind, [value])
  var cursor = Cursor.new(plan, batch), buffer = List.filled(plan.buffer_size(), untouched)
  report = cursor.fetch(edit buffer) else panic("the batch has a row")
  Delivered {
    field: buffer[8..],
    indicator: Int.wrap(buffer.load_le64(0)),
    trouble: report.problems.first()?.trouble,
  }
}

// Fetches several values at once, into fields that have int32 indicators.
pub fn deliver_all(kind: Kind, values: [Value], storage: Storage) -> List<Delivered> {
  stride = 4 + storage.width()
  binding = Binding { column: 0, storage, offset: 4, stride, indicator: Indicator { offset: 0 } }
  plan = Plan.new([kind], [binding], values.size)
  batch = batch_of(kind, values)
  var cursor = Cursor.new(plan, batch), buffer = List.filled(plan.buffer_size(), untouched)
  report = cursor.fetch(edit buffer) else panic("the batch has a row")
  List.filled_by(values.size, record => Delivered {
    field: buffer.chunk(record, stride)[4..],
    indicator: i32.wrap(buffer.load_le32(record * stride)),
    trouble: report.problems.first_where(problem => problem.record == record)?.trouble,
  })
}

pub fn stored(field: [u8]) -> Delivered {
  Delivered { field, indicator: field.size, trouble: none }
}

pub fn stored_int(number: i128, storage: Storage) -> Delivered {
  stored(List.filled_by(storage.width(), byte => u8.wrap(number >> (8 * byte))))
}

pub fn rejected(trouble: Trouble, storage: Storage) -> Delivered {
  Delivered { field: List.filled(storage.width(), u8(0)), indicator: -2, trouble }
}

// Fetches all the rows, and compares every byte, status and problem with the plain version's. It
// does so for a new batch and a reused one, each by fetch_many and by fetch. `spare_bytes` says how
// much longer each buffer is than it has to be.
pub fn expect_same_as_plain(
  kinds: [Kind],
  rows: [List<Value>],
  bindings: [Binding],
  capacity: Size,
  spare_bytes: [Int],
) {
  plan = Plan.new(kinds, bindings, capacity)
  blank = List.filled_by(
    spare_bytes.size,
    buffer => List.filled(plan.buffer_size(buffer) + spare_bytes[buffer], untouched),
  )
  joined_plan = Plan.new(kinds, in_one_buffer(bindings, blank), capacity)
  fetches = fetch_all(kinds, rows, bindings, capacity, blank)
  for batch in [new_batch(kinds, rows), reused_batch(kinds, rows)] {
    var cursor = Cursor.new(plan, batch), buffers = copy blank
    var joined_cursor = Cursor.new(joined_plan, batch), joined = blank.join([])
    for expected in fetches {
      expect_report(cursor.fetch_many(edit buffers), expected)
      expect buffers == expected.buffers
      expect_report(joined_cursor.fetch(edit joined), expected)
      expect joined == expected.buffers.join([])
    }

    expect cursor.fetch_many(edit buffers) is none
    expect joined_cursor.fetch(edit joined) is none
  }
}

// Tries a few of the rows' own values as each binding's stand-in, and keeps the first that fits.
// The package has to refuse the others, as the plain version does.
pub fn with_stand_ins(
  edit rng: Rng,
  kinds: [Kind],
  rows: [List<Value>],
  bindings: [Binding],
) -> List<Binding> {
  bindings.map(binding => {
    for _ in 0..4 {
      row = rows[rng.below(rows.size)]
      tried = Binding { ..binding, stand_in: StandIn.of(row[binding.column]) }
      _ = stand_in_bytes(kinds[binding.column], tried) catch trouble {
        expect Plan.new(kinds, [tried], 1) fails :unfit_stand_in(0, trouble)
        continue
      }

      return tried
    }

    binding
  })
}

fn expect_report(found: Report?, expected: Fetched) {
  report = found else panic("there are rows left")
  expect report.first_row == expected.first_row
  expect report.statuses == expected.statuses
  expect report.problems == expected.problems
}

// Moves the bindings to where they'd be if the buffers were laid end to end.
fn in_one_buffer(bindings: [Binding], buffers: [List<u8>]) -> List<Binding> {
  starts = List.filled_by(buffers.size, index => buffers[..index].sum(buffer => buffer.size))
  bindings.map(binding => {
    indicator = binding.indicator.map(own => {
      Indicator { ..own, offset: starts[own.buffer else binding.buffer] + own.offset, buffer: none }
    })

    Binding { ..binding, offset: starts[binding.buffer] + binding.offset, buffer: 0, indicator }
  })
}

fn new_batch(kinds: [Kind], rows: [List<Value>]) -> Batch {
  var batch = Batch.new(kinds)
  for values in rows { batch.add_row(values) }
  batch
}

// This one's spare lanes and bytes still hold earlier rows, and it refuses a row before each one
// that it accepts.
fn reused_batch(kinds: [Kind], rows: [List<Value>]) -> Batch {
  var batch = Batch.new(kinds)
  for row in 0..rows.size + 9 { batch.add_row(kinds.map(kind => leftover(kind, row))) }
  batch.clear()
  for row, values in rows {
    var bad_row = kinds.map(kind => leftover(kind, row + 1))
    bad_row[kinds.size - 1] = if kinds.last() == :int { :float(0.0) } else { :int(0) }
    expect batch.add_row(bad_row) fails :wrong_kind(kinds.size - 1)
    batch.add_row(values)
  }

  batch
}

// These would change a number or a text that they became part of.
const leftover_text: Text = "-98.7654321".repeat(4)

fn leftover(kind: Kind, row: Size) -> Value {
  match kind {
    _ if row % 3 == 0 => :null
    :int => :int(Int.min_value() + row)
    :decimal(_) => :decimal(-row)
    :float => :float(F64.max_value())
    :text => :text(leftover_text[..row * 7 % leftover_text.size])
    :bytes => :bytes(leftover_text)
    :date => :date(Int.max_value() - row)
    :timestamp => :timestamp(Int.min_value() + row)
  }
}
