// Compares the package with the plain version, byte for byte, on random layouts and rows.

import random { Rng }
import rowbind { Binding, Indicator, IndicatorStorage, Kind, Plan, Storage, Value }
import ./helpers { expect_same_as_plain, with_stand_ins }
import ./plain { Address, addresses, width_of }

const undated: List<Kind> = [:int, :decimal(2), :text, :bytes]
const dated: List<Kind> = [:date, :text, :timestamp, :int]
const integers: List<Storage> = [:int8, :int16, :int32, :int64, :uint8, :uint16, :uint32, :uint64]
const prose: Text = "Zoë Ng 王小明 😀 O'Neil, é\0ü ".repeat(6)

fn random_storage(edit rng: Rng, kind: Kind) -> Storage {
  width = 1 + rng.below(if rng.below(3) == 0 { 140 } else { 20 })
  match (kind, rng.below(5)) {
    (:date | :timestamp, 0 | 3) => :unix_time(rng.below(10))
    (:date | :timestamp, 4) => [Storage.date, :timestamp, :unix_days][rng.below(3)]
    (:bytes, _) | (:text, 0) => :bytes(width)
    (_, 1) => :c_text(width)
    (:text, _) | (_, 2) => :text(width)
    (_, 3) => :decimal(rng.below(5))
    else => integers[rng.below(integers.size)]
  }
}

fn random_row(edit rng: Rng, kinds: [Kind]) -> List<Value> {
  kinds.map(kind => {
    number = (rng.below(Int.max_value()) >> rng.below(63)) * (rng.below(3) - 1)
    size = rng.below(if rng.below(3) == 0 { 150 } else { 20 })
    match kind {
      _ if rng.below(8) == 0 => Value.null
      :int => :int(number)
      :decimal(_) => :decimal(if rng.below(2) == 0 { number } else { number / 100 * 100 })
      :date => :date(number % 3_000_000)
      :timestamp => :timestamp(number)
      :text => :text(prose.last_bytes(size))
      else => :bytes(prose.bytes[..size])
    }
  })
}

// Buffer 0 is an array of records, and buffer 1 has an array for each field. Both have gaps.
fn random_layout(edit rng: Rng, kinds: [Kind], capacity: Size) -> List<Binding> {
  var bindings = List<Binding>(), ends = [0, 0]
  for _ in 0..1 + rng.below(4) {
    column = rng.below(kinds.size)
    storage = random_storage(edit rng, kinds[column])
    (buffer, offset, stride) = allot(edit rng, edit ends, width_of(storage), capacity)
    indicator = if rng.below(3) == 0 {
      none
    } else {
      some(random_indicator(edit rng, edit ends, capacity))
    }

    bindings.push(Binding { column, storage, offset, stride, buffer, indicator })
  }

  for edit binding in bindings {
    if binding.buffer == 0 { binding.stride = ends[0] }
    if edit binding.indicator is some(own) and own.buffer == 0 { own.stride = ends[0] }
  }

  bindings
}

fn random_indicator(edit rng: Rng, edit ends: [Int], capacity: Size) -> Indicator {
  storage = IndicatorStorage.all[rng.below(3)]
  (buffer, offset, stride) = allot(edit rng, edit ends, storage.width, capacity)
  Indicator { offset, storage, stride, buffer }
}

fn allot(edit rng: Rng, edit ends: [Int], width: Int, capacity: Size) -> (Size, Size, Size) {
  buffer = rng.below(2)
  offset = ends[buffer] + rng.below(2)
  stride = width + rng.below(2)
  ends[buffer] = offset + if buffer == 0 { stride } else { stride * capacity }
  (buffer, offset, stride)
}

fn compare(seed: u32, capacity: Size, row_count: Size, kinds: [Kind] = undated) {
  var rng = random.new(seed)
  rows = List.filled_by(row_count, _ => random_row(edit rng, kinds))
  bindings = random_layout(edit rng, kinds, capacity)
  expect_same_as_plain(kinds, rows, bindings, capacity, [40 * rng.below(2), 40 * rng.below(2)])
}

test "every byte, status and problem matches the plain version" {
  seed = each(0..400)
  compare(u32(seed), 1 + seed % 5, seed % 13)
}

test "arrays that take several blocks match the plain version" {
  capacity = each(127, 128, 129, 300)
  compare(u32(capacity + 1000 * each(0..4)), capacity, 310)
}

test "rows with dates and timestamps among their columns match the plain version" {
  seed = each(0..150)
  compare(u32(seed), 1 + seed % 70, seed, dated)
}

test "bindings with stand-ins match the plain version, however many of the values are null" {
  seed = each(0..200)
  kinds = if seed % 2 == 0 { undated } else { dated }
  var rng = random.new(seed), rows = List.filled_by(1 + seed, _ => random_row(edit rng, kinds))
  capacity = 1 + rng.below(140)
  layout = random_layout(edit rng, kinds, capacity)
  bindings = with_stand_ins(edit rng, kinds, rows, layout)
  for edit row in rows {
    for edit value in row {
      if rng.below(4) < seed % 5 { value = :null }
    }
  }

  expect_same_as_plain(kinds, rows, bindings, capacity, [0, 0])
}

fn shares_a_byte(bindings: [Binding], capacity: Size) -> Bool {
  var used = List<Address>()
  for binding in bindings {
    for record in 0..capacity { used.append(addresses(binding, record)) }
  }

  Set.of(used).size < used.size
}

type Near = Int where 0 <= it <= 40
type Few = Int where 1 <= it <= 4
data Spot { buffer: Bool?, offset: Near, stride: Near? }
data Sketch { buffer: Bool, offset: Near, stride: Near, width: Few, indicator: Spot? }

fn Sketch.binding(self) -> Binding {
  indicator = @indicator.map(spot => Indicator {
    offset: spot.offset,
    storage: :int16,
    stride: spot.stride,
    buffer: spot.buffer.map(buffer => Size(Int(buffer))),
  })

  Binding {
    column: 0,
    storage: :bytes(@width),
    offset: @offset,
    stride: @stride,
    buffer: Int(@buffer),
    indicator,
  }
}

test "bindings are refused exactly when they share a byte" (
  first: Sketch,
  second: Sketch,
  capacity: Few,
) {
  bindings = [first.binding(), second.binding()]
  if shares_a_byte(bindings, capacity) {
    expect Plan.new([:bytes], bindings, capacity) fails :overlap(_)
  } else {
    expect Plan.new([:bytes], bindings, capacity).capacity == capacity
  }
}
