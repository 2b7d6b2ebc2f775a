import random { Rng }
import rowbind {
  Batch, Binding, Cursor, Indicator, IndicatorStorage, Kind, Plan, Report, StandIn, Storage,
  Trouble, Value,
}
import ./plain { Fetched, fetch_all, stand_in_bytes }

// Buffers start out full of this, which shows any byte that a fetch has written.
pub const untouched: u8 = 0xaa

pub fn batch_of(kind: Kind, values: [Value]) -> Batch {
  var batch = Batch.new([kind])
  for value in values { batch.add_row([value]) }
  batch
}

// Fetches once, into a buffer that's just large enough.
pub fn fetch_once(plan: Plan, batch: Batch) -> (List<u8>, Report) {
  var cursor = Cursor.new(plan, batch), buffer = List.filled(plan.buffer_size(), untouched)
  report = cursor.fetch(edit buffer) else panic("the batch has a row")
  (buffer, report)
}

// Fetches a column's values all at once.
pub fn fetch_column(kind: Kind, values: [Value], bindings: [Binding]) -> (List<u8>, Report) {
  fetch_once(Plan.new([kind], bindings, values.size), batch_of(kind, values))
}

// Binds column 0, with an int32 indicator at `offset` and the field after it.
pub fn bind(storage: Storage, stand_in: Value, offset: Size = 0, stride: Size = 0) -> Binding {
  Binding {
    column: 0,
    storage,
    offset: offset + 4,
    stride: max(stride, 4 + storage.width()),
    indicator: Indicator { offset },
    stand_in: StandIn.of(stand_in),
  }
}

pub data Delivered { field: List<u8>, indicator: Int, trouble: Trouble? }

// Reads a field, and its indicator in the same record.
pub fn read_back(buffer: [u8], report: Report, binding: Binding, record: Size) -> Delivered {
  bytes = buffer[record * binding.stride..]
  own = binding.indicator else panic("the binding has an indicator")
  Delivered {
    field: bytes[binding.offset..][..binding.storage.width()],
    indicator: match own.storage {
      :int16 => i16.wrap(bytes.load_le16(own.offset))
      :int32 => i32.wrap(bytes.load_le32(own.offset))
      :int64 => Int.wrap(bytes.load_le64(own.offset))
    },
    trouble: report.problems.first_where(problem => problem.record == record)?.trouble,
  }
}

fn deliver_by(binding: Binding, kind: Kind, values: [Value]) -> List<Delivered> {
  (buffer, report) = fetch_column(kind, values, [binding])
  List.filled_by(values.size, record => read_back(buffer, report, binding, record))
}

// Fetches a value alone, into a field that has an int64 indicator. A lone numeral or date in text
// skips the quick form, so this and deliver_all try different code.
pub fn deliver(kind: Kind, value: Value, storage: Storage) -> Delivered {
  indicator = Indicator { offset: 0, storage: :int64 }
  deliver_by(Binding { column: 0, storage, offset: 8, stride: 0, indicator }, kind, [value])[0]
}

// Fetches several values at once, into fields that have int32 indicators.
pub fn deliver_all(
  kind: Kind,
  values: [Value],
  storage: Storage,
  stand_in: Value = :null,
) -> List<Delivered> {
  deliver_by(bind(storage, stand_in), kind, values)
}

pub fn padded(text: Str, width: Size) -> List<u8> { text.pad_end(width, '\0').into_bytes() }

pub fn stored(field: [u8]) -> Delivered {
  Delivered { field, indicator: field.size, trouble: none }
}

pub fn stored_int(number: i128, storage: Storage) -> Delivered {
  stored(List.filled_by(storage.width(), byte => u8.wrap(number >> (8 * byte))))
}

pub fn stored_text(text: Str, width: Size) -> Delivered {
  Delivered { field: padded(text, width), indicator: text.size, trouble: none }
}

pub fn rejected(trouble: Trouble, storage: Storage) -> Delivered {
  Delivered { field: List.filled(storage.width(), u8(0)), indicator: -2, trouble }
}

// Binds column 0 to each of the storages, in one record with `slot` bytes for each. A slot starts
// with the indicator that `next_indicator` chooses, if any, and has its field at `field_at`.
pub fn side_by_side(
  storages: [Storage],
  slot: Size,
  field_at: Size,
  next_indicator: fn() -> IndicatorStorage?,
) -> List<Binding> {
  List.filled_by(storages.size, index => Binding {
    column: 0,
    storage: storages[index],
    offset: slot * index + field_at,
    stride: slot * storages.size,
    indicator: next_indicator().map(storage => Indicator { offset: slot * index, storage }),
  })
}

// Fetches all the rows, and compares every byte, status and problem with the plain version's. It
// does so for a new batch and a reused one, each by fetch_many and by fetch. `spare_bytes` says how
// much longer each buffer is than it has to be.
pub fn expect_same_as_plain(
  kinds: [Kind],
  rows: [List<Value>],
  bindings: [Binding],
  capacity: Size,
  spare_bytes: [Int],
) {
  plan = Plan.new(kinds, bindings, capacity)
  blank = List.filled_by(
    spare_bytes.size,
    buffer => List.filled(plan.buffer_size(buffer) + spare_bytes[buffer], untouched),
  )
  joined_plan = Plan.new(kinds, in_one_buffer(bindings, blank), capacity)
  fetches = fetch_all(kinds, rows, bindings, capacity, blank)
  for batch in [new_batch(kinds, rows), reused_batch(kinds, rows)] {
    var cursor = Cursor.new(plan, batch), buffers = copy blank
    var joined_cursor = Cursor.new(joined_plan, batch), joined = blank.join([])
    for expected in fetches {
      expect_report(cursor.fetch_many(edit buffers), expected)
      expect buffers == expected.buffers
      expect_report(joined_cursor.fetch(edit joined), expected)
      expect joined == expected.buffers.join([])
    }

    expect cursor.fetch_many(edit buffers) is none
    expect joined_cursor.fetch(edit joined) is none
  }
}

// Tries a few of the rows' own values as each binding's stand-in, and keeps the first that fits.
// The package has to refuse the others, as the plain version does.
pub fn with_stand_ins(
  edit rng: Rng,
  kinds: [Kind],
  rows: [List<Value>],
  bindings: [Binding],
) -> List<Binding> {
  bindings.map(binding => {
    for _ in 0..4 {
      row = rows[rng.below(rows.size)]
      tried = Binding { ..binding, stand_in: StandIn.of(row[binding.column]) }
      _ = stand_in_bytes(kinds[binding.column], tried) catch trouble {
        expect Plan.new(kinds, [tried], 1) fails :unfit_stand_in(0, trouble)
        continue
      }

      return tried
    }

    binding
  })
}

fn expect_report(found: Report?, expected: Fetched) {
  report = found else panic("there are rows left")
  expect report.first_row == expected.first_row
  expect report.statuses == expected.statuses
  expect report.problems == expected.problems
}

// Moves the bindings to where they'd be if the buffers were laid end to end.
fn in_one_buffer(bindings: [Binding], buffers: [List<u8>]) -> List<Binding> {
  starts = List.filled_by(buffers.size, index => buffers[..index].sum(buffer => buffer.size))
  bindings.map(binding => {
    indicator = binding.indicator.map(own => {
      Indicator { ..own, offset: starts[own.buffer else binding.buffer] + own.offset, buffer: none }
    })

    Binding { ..binding, offset: starts[binding.buffer] + binding.offset, buffer: 0, indicator }
  })
}

fn new_batch(kinds: [Kind], rows: [List<Value>]) -> Batch {
  var batch = Batch.new(kinds)
  for values in rows { batch.add_row(values) }
  batch
}

// This one's spare lanes and bytes still hold earlier rows, and it refuses a row before each one
// that it accepts.
fn reused_batch(kinds: [Kind], rows: [List<Value>]) -> Batch {
  var batch = Batch.new(kinds)
  for row in 0..rows.size + 9 { batch.add_row(kinds.map(kind => leftover(kind, row))) }
  batch.clear()
  for row, values in rows {
    var bad_row = kinds.map(kind => leftover(kind, row + 1))
    bad_row[kinds.size - 1] = if kinds.last() == :int { :float(0.0) } else { :int(0) }
    expect batch.add_row(bad_row) fails :wrong_kind(kinds.size - 1)
    batch.add_row(values)
  }

  batch
}

// These would change a number or a text that they became part of.
const leftover_text: Text = "-98.7654321".repeat(4)

fn leftover(kind: Kind, row: Size) -> Value {
  match kind {
    _ if row % 3 == 0 => :null
    :int => :int(Int.min_value() + row)
    :decimal(_) => :decimal(-row)
    :float => :float(F64.max_value())
    :text => :text(leftover_text[..row * 7 % leftover_text.size])
    :bytes => :bytes(leftover_text)
    :date => :date(Int.max_value() - row)
    :timestamp => :timestamp(Int.min_value() + row)
  }
}
