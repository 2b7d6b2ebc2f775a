// Compares each conversion of dates with the plain version, on columns that mix everyday values
// with those at the edges of the calendar, of a day and of each storage.

import random { Rng }
import rowbind { IndicatorStorage, Kind, Storage, Value }
import ./helpers { deliver, expect_same_as_plain, side_by_side }

const row_count = 70
const micros_in_day = 86_400_000_000

// The calendar's ends, 1970, three ends of February, and where 8 and 9 places run out of bits.
const edge_days = [-719_162, 2_932_896, 0, -25_508, 11_016, 19_782, 1_067_519, 106_751, -106_752]

fn random_day(edit rng: Rng) -> Int {
  match rng.below(3) {
    0 => edge_days[rng.below(edge_days.size)] + rng.below(3) - 1
    1 => rng.below(60_000) - 30_000
    else => rng.below(3_660_000) - 723_000
  }
}

// The time of day is often midnight or next to it, and often has few places.
fn random_micros(edit rng: Rng) -> Int {
  unit = 10.pow(rng.below(8))
  time = if rng.below(3) == 0 { rng.below(3) - 1 } else { rng.below(micros_in_day / unit) }
  random_day(edit rng) * micros_in_day + time * unit
}

// Sometimes changes a high bit, which a count that was cut short would lose.
fn disturb(edit rng: Rng, count: Int) -> Int {
  if rng.below(8) == 0 { Int.wrap(u64.wrap(count) ^ u64(1) << (20 + rng.below(44))) } else { count }
}

// Binds one column to each of the storages, in records with gaps between their fields.
fn compare(edit rng: Rng, kind: Kind, values: [Value], storages: [Storage]) {
  bindings = side_by_side(storages, slot: 56, field_at: 9, () => {
    storage = IndicatorStorage.all[rng.below(3)]
    if rng.below(5) == 0 { none } else { some(storage) }
  })

  rows = values.map(value => List.filled(1, if rng.below(10) == 0 { Value.null } else { value }))
  expect_same_as_plain([kind], rows, bindings, 20 + rng.below(row_count), [0])
}

fn text_storages(seed: Size) -> List<Storage> {
  [:text(1 + seed % 40), :c_text(18 + seed % 10), :text(26 + seed % 15)]
}

fn date_storages(seed: Size) -> List<Storage> {
  [:date, :timestamp, :unix_days, :unix_time(seed % 10)]
}

test "date columns match the plain version" {
  seed = each(0..30)
  var rng = random.new(seed)
  values = List.filled_by(row_count, _ => {
    days = random_day(edit rng)
    Value.date(disturb(edit rng, days))
  })

  compare(edit rng, :date, values, date_storages(seed) + text_storages(seed))
}

test "timestamp columns match the plain version" {
  seed = each(0..30)
  var rng = random.new(seed)
  values = List.filled_by(row_count, _ => {
    micros = random_micros(edit rng)
    Value.timestamp(disturb(edit rng, micros))
  })

  compare(edit rng, :timestamp, values, date_storages(seed) + text_storages(seed))
}

// Each part is sometimes just outside its range.
fn random_text(edit rng: Rng) -> Text {
  year = [rng.below(10_000), 100 * rng.below(100), 1900 + rng.below(200)][rng.below(3)]
  month = if rng.below(4) == 0 { 2 } else { rng.below(14) }
  day = if rng.below(3) == 0 { 28 + rng.below(5) } else { rng.below(29) }
  var text = "{year.zero_pad(4)}-{month.zero_pad(2)}-{day.zero_pad(2)}"
  if rng.below(3) > 0 {
    is_midnight = rng.below(4) == 0
    parts = [25, 61, 61].map(limit => (if is_midnight { 0 } else { rng.below(limit) }).zero_pad(2))
    text.add("{[" ", "T"][rng.below(2)]}{parts.join(":")}")
    if rng.below(2) == 0 {
      text.add(
        "." + "{rng.below(10.pow(12))}".first_bytes(rng.below(12)) + "0".repeat(rng.below(5))
      )
    }
  }

  if rng.below(8) == 0 {
    text.insert([0, text.size, rng.below(text.size)][rng.below(3)], " ")
  }

  text
}

fn compare_texts(edit rng: Rng, texts: [Text], storages: [Storage]) {
  var values = List<Value>()
  for text in texts { values.push(:text(text)) }
  compare(edit rng, :text, values, storages)
}

test "dates in text match the plain version" {
  seed = each(0..60)
  var rng = random.new(seed)
  texts = List.filled_by(row_count, _ => random_text(edit rng))
  compare_texts(edit rng, texts, date_storages(seed))
}

const longest: Text = "2012-10-11 12:10:11.123456789000"

test "every beginning of a timestamp's text matches the plain version" {
  var rng = random.new(each(0..3))
  texts = List.filled_by(longest.size + 1, size => copy longest[..size])
  compare_texts(edit rng, texts, date_storages(3))
}

test "a date's text with any character in any place matches the plain version" {
  size = each(10, 19, 29, 32)
  at = each(0..size)
  var rng = random.new(at)
  texts = List.filled_by(128, code => "{longest[..at]}{Char(u8(code))}{longest[at + 1..size]}")
  wide = ["°", "ÿ"].map(stray => "{longest[..at]}{stray}{longest[min(at + 2, size)..size]}")
  compare_texts(edit rng, texts + wide, [:timestamp])
}

test "timestamps at the ends of 64 bits" {
  places = each(8, 9)
  last = Int.max_value() / 10.pow(places - 6)
  steps = [-2_000_000, -1_000_000, -1, 0, 1, 2, 1_000_000]
  values = steps.flat_map(step => [Value.timestamp(last + step), :timestamp(-last - step)])
  var rng = random.new(places)
  compare(edit rng, :timestamp, values, [:unix_time(places)])
}

test "generated dates and timestamps match the plain version" (seed: u32, count: Int) {
  var rng = random.new(seed)
  compare(edit rng, :date, [:date(count), :date(count % 3_000_000)], date_storages(seed))
  compare(edit rng, :timestamp, [:timestamp(count), :timestamp(count / 37)], date_storages(seed))
}

test "what's written as text reads back as the same moment" (seed: u32, is_date: Bool) {
  var rng = random.new(seed)
  micros = random_micros(edit rng)
  kind: Kind = if is_date { :date } else { :timestamp }
  value: Value = if is_date { :date(micros / micros_in_day) } else { :timestamp(micros) }
  written = deliver(kind, value, :text(26))
  direct = deliver(kind, value, :timestamp)
  expect written.trouble == direct.trouble
  if written.trouble is none {
    text = written.field[..written.indicator].utf8_lossy()
    expect deliver(:text, :text(text), :timestamp) == direct
  }
}
