// Compares each conversion of dates with the plain version, on columns that mix everyday values
// with those at the edges of the calendar, of a day and of each storage.

import random { Rng }
import rowbind { Binding, Indicator, IndicatorStorage, Kind, Storage, Value }
import ./helpers { expect_same_as_plain }

const row_count = 70
const micros_in_day = 86_400_000_000

// The calendar's ends, 1970, three ends of February, and where 8 and 9 places run out of bits.
const edge_days = [-719_162, 2_932_896, 0, -25_508, 11_016, 19_782, 1_067_519, 106_751, -106_752]

fn random_day(edit rng: Rng) -> Int {
  match rng.below(3) {
    0 => edge_days[rng.below(edge_days.size)] + rng.below(3) - 1
    1 => rng.below(60_000) - 30_000
    else => rng.below(3_660_000) - 723_000
  }
}

// The time of day is often midnight or next to it, and often has few places.
fn random_micros(edit rng: Rng) -> Int {
  unit = 10.pow(rng.below(8))
  time = if rng.below(3) == 0 { rng.below(3) - 1 } else { rng.below(micros_in_day / unit) }
  random_day(edit rng) * micros_in_day + time * unit
}

// Sometimes changes a high bit, which a count that was cut short would lose.
fn disturb(edit rng: Rng, count: Int) -> Int {
  if rng.below(8) == 0 { Int.wrap(u64.wrap(count) ^ u64(1) << (20 + rng.below(44))) } else { count }
}

// Binds one column to each of the storages, in records with gaps between their fields.
fn compare(edit rng: Rng, kind: Kind, values: [Value], storages: [Storage]) {
  stride = 56 * storages.size
  bindings = List.filled_by(storages.size, index => {
    own = Indicator { offset: 56 * index, storage: IndicatorStorage.all[rng.below(3)] }
    indicator = if rng.below(5) == 0 { none } else { some(own) }
    Binding { column: 0, storage: storages[index], offset: 56 * index + 9, stride, indicator }
  })

  rows = values.map(value => List.filled(1, if rng.below(10) == 0 { Value.null } else { value }))
  expect_same_as_plain([kind], rows, bindings, 20 + rng.below(row_count), [0])
}

fn date_storages(seed: Size) -> List<Storage> {
  [:date, :timestamp, :unix_days, :unix_time(seed % 10)]
}

test "dates" {
  seed = each(0..30)
  var rng = random.new(seed)
  values = List.filled_by(row_count, _ => {
    days = random_day(edit rng)
    Value.date(disturb(edit rng, days))
  })

  compare(edit rng, :date, values, date_storages(seed))
}

test "timestamps" {
  seed = each(0..30)
  var rng = random.new(seed)
  values = List.filled_by(row_count, _ => {
    micros = random_micros(edit rng)
    Value.timestamp(disturb(edit rng, micros))
  })

  compare(edit rng, :timestamp, values, date_storages(seed))
}

test "timestamps at the ends of 64 bits" {
  places = each(8, 9)
  last = Int.max_value() / 10.pow(places - 6)
  steps = [-2_000_000, -1_000_000, -1, 0, 1, 2, 1_000_000]
  values = steps.flat_map(step => [Value.timestamp(last + step), :timestamp(-last - step)])
  var rng = random.new(places)
  compare(edit rng, :timestamp, values, [:unix_time(places)])
}

test "generated counts" (seed: u32, count: Int) {
  var rng = random.new(seed)
  compare(edit rng, :date, [:date(count), :date(count % 3_000_000)], date_storages(seed))
  compare(edit rng, :timestamp, [:timestamp(count), :timestamp(count / 37)], date_storages(seed))
}
