// Compares each conversion of numbers with the plain version, on columns that mix everyday values
// with those at the edges of each storage, and with numerals of every length.

import random { Rng }
import rowbind { IndicatorStorage, Kind, Scale, Storage, Value }
import ./helpers { expect_same_as_plain, side_by_side, with_stand_ins }

const row_count = 70

const numeric: List<Storage> = [
  :int8,
  :int16,
  :int32,
  :int64,
  :uint8,
  :uint16,
  :uint32,
  :uint64,
  :float32,
  :float64,
  :decimal(2),
]

const odd_floats: List<F64> = [
  0.0,
  -0.0,
  F64.nan(),
  F64.infinity(),
  5e-324,
  7e-46,
  1e-45,
  1e-38,
  3.4028235e38,
  3.4028236e38,
  0.1 + 0.2,
  1e19,
  2e19,
  1e300,
]

// The last few are at or next to the middle of two F32s.
const odd_numerals: List<Text> = [
  "", "-", ".", "-.", "-0", "-0.0", "5.", ".5", "-.5", "1..2", "NaN", "-Infinity", "1e3",
  "16777217", "16777217.0000001", "16777217.000000001", "1.00000005960464477",
  "1.00000005960464478",
]

// Returns a number of at most about `digits` digits, which is often next to a power of 2 or of 10.
fn random_int(edit rng: Rng, digits: Int) -> Int {
  if digits > 18 and rng.below(9) == 0 { return [Int.min_value(), Int.max_value()][rng.below(2)] }
  limit = 10.pow(rng.below(min(digits, 18) + 1))
  magnitude = match rng.below(4) {
    0 => limit - rng.below(2)
    1 => (1 << rng.below(limit.bit_width() + 1)) + rng.below(3) - 1
    else => rng.below(limit)
  }

  if rng.below(3) == 0 { -magnitude } else { magnitude }
}

fn random_float(edit rng: Rng, digits: Int) -> F64 {
  units = random_int(edit rng, digits)
  match rng.below(8) {
    0 => odd_floats[rng.below(odd_floats.size)]
    1 => F64.from_decimal(units, -2).nextafter(0.0)
    2 | 3 => F64.from_decimal(units, -rng.below(20))
    else => F64.from_decimal(units, -rng.below(3))
  }
}

fn random_numeral(edit rng: Rng, digits: Int) -> Text {
  if rng.below(10) == 0 {
    return odd_numerals[rng.below(odd_numerals.size)].first_bytes(digits)
  }

  var numeral = "{random_int(edit rng, digits)}"
  if rng.below(2) == 0 { numeral.insert(rng.below(numeral.size + 1), ".") }
  if rng.below(6) == 0 {
    strays = ["0", "000", ".", "-", "+", " ", "/", ":", ",", "\0", "é", "n", ">"]
    numeral.insert(rng.below(numeral.size + 1), strays[rng.below(strays.size)])
  }

  numeral
}

// Binds one column to each of the storages.
fn compare(edit rng: Rng, kind: Kind, values: [Value], storages: [Storage]) {
  bindings = side_by_side(storages, slot: 48, field_at: 9, () => IndicatorStorage.all[rng.below(3)])
  rows = values.map(value => List.filled(1, value))
  capacity = 20 + rng.below(row_count)
  expect_same_as_plain([kind], rows, bindings, capacity, [0])
  if values.has(:null) {
    expect_same_as_plain([kind], rows, with_stand_ins(edit rng, [kind], rows, bindings), capacity, [
      0,
    ])
  }
}

test "integers and decimals match the plain version" {
  digits = each(1..=20)
  var rng = random.new(digits)
  values = List.filled_by(row_count, _ => {
    if rng.below(10) == 0 { Value.null } else { :decimal(random_int(edit rng, digits)) }
  })

  others: List<Storage> = [:decimal(rng.below(19)), :text(digits), :text(12), :c_text(10 + digits)]
  compare(edit rng, :decimal(each(0, digits % 19)), values, numeric + others)
}

test "floats match the plain version" {
  digits = each(1..=20)
  var rng = random.new(digits)
  values = List.filled_by(row_count, _ => {
    if rng.below(10) == 0 { Value.null } else { :float(random_float(edit rng, digits)) }
  })

  others: List<Storage> = [:decimal(digits % 19), :decimal(rng.below(19)), :text(digits + 5)]
  compare(edit rng, :float, values, numeric + others)
}

test "numerals match the plain version" {
  digits = each(1..=20)
  var rng = random.new(digits + 100 * each(0..2))
  numerals = List.filled_by(row_count, _ => random_numeral(edit rng, digits))
  var values = List<Value>()
  for numeral in numerals {
    values.push(if rng.below(10) == 0 { :null } else { :text(numeral) })
  }

  others: List<Storage> = [:decimal(digits % 19), :decimal(rng.below(19))]
  compare(edit rng, :text, values, numeric + others)
}

test "numbers at the edges of the quick forms" {
  scale: Scale = each(0..=18)
  edge = each(10.pow(15), 1 << 51, 3 << 51, 1 << 53, Int.max_value() / 10.pow(max(scale, 1)))
  numbers = [-2, -1, 0, 1, 2].flat_map(step => [edge + step, -edge - step])
  numerals = numbers.flat_map(number => ["{number}", "{number / 10}.{number.abs() % 10}"])
  var rng = random.new(scale), texts = List<Value>()
  for numeral in numerals { texts.push(:text(numeral)) }
  storages: List<Storage> = [:int64, :uint64, :decimal(scale), :decimal(min(scale + 1, 18))]
  compare(edit rng, :text, texts, storages)
  compare(edit rng, :int, numbers.map(number => Value.int(number)), storages)
  compare(edit rng, :decimal(scale), numbers.map(number => Value.decimal(number)), storages)
  floats = numbers.map(number => Value.float(F64.from_decimal(number, -scale)))
  compare(edit rng, :float, floats, storages)
}

type Digits = Int where 1 <= it <= 20

test "generated numbers and numerals match the plain version" (
  seed: u32,
  digits: Digits,
  scale: Scale,
  units: Int,
  number: F64,
) {
  var rng = random.new(seed)
  storages: List<Storage> = [numeric[rng.below(numeric.size)], :decimal(scale), :text(digits + 4)]
  numerals = List.filled_by(3, _ => random_numeral(edit rng, digits))
  texts: List<Value> = [:text(numerals[0]), :text(numerals[1]), :text(numerals[2])]
  decimals: List<Value> = [:decimal(units), :decimal(random_int(edit rng, digits))]
  floats: List<Value> = [:float(number), :float(random_float(edit rng, digits))]
  compare(edit rng, :text, texts, storages)
  compare(edit rng, :decimal(scale), decimals, storages)
  compare(edit rng, :float, floats, storages)
}
