// Aims at the numbers where a quick estimate of a float stops being the nearest one. Random digits
// almost never land on those.

import random { Rng }
import rowbind { Binding, Kind, Scale, Storage, Value }
import ./helpers { expect_same_as_plain, fetch_column }

fn compare(kind: Kind, values: [Value]) {
  single = Binding { column: 0, storage: :float32, offset: 0, stride: 12 }
  double = Binding { column: 0, storage: :float64, offset: 4, stride: 12 }
  rows = values.map(value => List.filled(1, value))
  expect_same_as_plain([kind], rows, [single, double], rows.size, [0])
}

fn compare_numerals(numerals: [Text]) {
  var values = List<Value>()
  for numeral in numerals { values.push(:text(numeral)) }
  compare(:text, values)
}

// Writes digits / 10^places, with nothing before the point that isn't needed.
fn numeral(digits: Int, places: Size) -> Text {
  var text = digits.zero_pad(places)
  if places > 0 { text.insert(text.size - places, ".") }
  text
}

// Returns the middle of two F32s, which has about so many digits when it's written to those places.
fn random_middle(edit rng: Rng, digits: Int, places: Size) -> F64 {
  below = F32(F64.from_decimal(100_000_000 + rng.below(900_000_000), digits - places - 9))
  (F64(below) + F64(F32.from_bits(below.bits() + 1))) / 2.0
}

test "a numeral next to the middle of two F32s is rounded only once" {
  digits = each(14..=23)
  places = each(0..=23)
  var rng = random.new(100 * digits + places)
  compare_numerals(List.filled_by(128, _ => {
    text = random_middle(edit rng, digits, places).to_fixed(places)
    "{text.trim_prefix("0")}"
  }))
}

test "a decimal next to the middle of two F32s is rounded only once" {
  digits = each(14..=18)
  scale: Scale = each(1..=18)
  var rng = random.new(100 * digits + scale)
  compare(
    :decimal(scale),
    List.filled_by(128, _ => {
      text = random_middle(edit rng, digits, scale).to_fixed(scale).replace(".", "")
      units = text.to_int() else panic("18 digits fit an Int")
      Value.decimal(if rng.below(2) == 0 { units } else { -units })
    }),
  )
}

test "digits that an F64 can't hold aren't rounded before they're scaled" {
  first = each(1_000_000_000_000_000 - 32, (1 << 53) - 32, (1 << 54) - 32)
  places = each(0..=23)
  compare_numerals(List.filled_by(64, index => numeral(first + index, places)))
  if places <= 18 {
    compare(:decimal(places), List.filled_by(64, index => Value.decimal(first + index)))
  }
}

test "a power of ten that an F64 can't hold isn't rounded before it scales a numeral" {
  places = each(15..=25)
  compare_numerals(List.filled_by(64, digits => numeral(digits, places)))
}

test "numerals that an estimate gets wrong" {
  (text, storage, field) = each<(Str, Storage, List<u8>)>(
    ("998.7878112792969", :float32, F32(998.78784).bits().le_bytes()),
    ("9.007199254741005", :float64, F64(9.007199254741005).bits().le_bytes()),
    (".00000000000000000000001", :float64, F64(1e-23).bits().le_bytes()),
  )
  binding = Binding { column: 0, storage, offset: 0, stride: storage.width() }

  // A block of one row skips the quick form, so the numeral comes twice.
  (buffer, report) = fetch_column(:text, [:text(text), :text(text)], [binding])
  expect buffer == field + field and report.statuses == [:ok, :ok]
}
