// A number that's bound to text is written whole if it fits, and is otherwise an error.

import rowbind { Binding, Indicator, IndicatorStorage, Kind, Plan, StandIn, Storage, Value }
import ./helpers { Delivered, deliver, deliver_all, expect_same_as_plain, rejected, stored_text }
import ./plain { float_numeral, numeral }

test "a float's longest text" {
  longest = Value.float(-1.2345678901234567e-6)
  for storage in [Storage.text(25), :c_text(26), :text(40)] {
    expect deliver_all(:float, [longest], storage)
      == [stored_text("-0.0000012345678901234567", storage.width())]
  }

  for storage in [Storage.text(24), :c_text(25)] {
    expect deliver_all(:float, [longest], storage) == [rejected(:out_of_range, storage)]
  }
}

test "a float's text has an exponent only below 1e-6 or from 1e21, and may be a word" {
  (number, text) = each(
    (1e20, "100000000000000000000"),
    (1e21, "1e+21"),
    (0.000001, "0.000001"),
    (1e-7, "1e-7"),
    (-F64.infinity(), "-Infinity"),
    (F64.nan(), "NaN"),
  )
  expect deliver_all(:float, [:float(number)], :text(21)) == [stored_text(text, 21)]
}

test "a float's text doesn't take an exponent to fit its field" {
  expect deliver_all(:float, [:float(1e20)], :text(20)) == [rejected(:out_of_range, :text(20))]
}

test "a decimal's longest text" {
  longest = Value.decimal(Int.min_value())
  expect deliver(:decimal(18), longest, :c_text(22)) == stored_text("-9.223372036854775808", 22)
  expect deliver(:decimal(18), longest, :c_text(21)) == rejected(:out_of_range, :c_text(21))
}

// A number, and the text that it should be written as.
data Sample { value: Value, text: Text }

// These have each count of digits, with the point in each place, and each length of exponent.
fn floats() -> List<Sample> {
  var numbers: List<F64> = [0.0, 5e-324, F64.max_value(), F64.infinity(), F64.nan()]
  for count in 1..=17 {
    for power in List.filled_by(31, index => index - 8) + [-100, -10, 100] {
      numbers.push(F64.from_decimal(12_345_678_912_345_678 / 10.pow(17 - count), power + 1 - count))
    }
  }

  numbers
    .flat_map(number => [number, -number])
    .map(number => Sample { value: :float(number), text: float_numeral(number).utf8_lossy() })
}

// These have the least and the most that each count of digits can say, and one number between.
fn units_of(kind: Kind) -> List<Sample> {
  var numbers: List<Int> = [Int.min_value(), Int.max_value()]
  for count in 0..=18 {
    for number in [10.pow(count) - 1, 10.pow(count), 1_234_567_891_234_567_891 / 10.pow(count)] {
      numbers.extend([number, -number])
    }
  }

  numbers.map(units => Sample {
    value: if kind is :int { :int(units) } else { :decimal(units) },
    text: numeral(units, if kind is :decimal(scale) { scale } else { 0 }).utf8_lossy(),
  })
}

fn samples_of(kind: Kind) -> List<Sample> {
  if kind is :float { floats() } else { units_of(kind) }
}

fn lengths_of(kind: Kind) -> List<Int> {
  Set.of(samples_of(kind).map(sample => sample.text.size)).keys().sorted()
}

const kinds: List<Kind> = [Kind.int, :float] + List.filled_by(19, scale => Kind.decimal(scale))

test "the samples have every length that a number's text can have" {
  kind = each(kinds)
  (shortest, longest) = match kind {
    :float => (1, 25)
    :decimal(scale) if scale > 0 => (2 + scale, 21)
    else => (1, 20)
  }

  expect lengths_of(kind) == List.filled_by(longest + 1 - shortest, index => shortest + index)
}

fn expect_whole_or_error(kind: Kind, samples: [Sample], storage: Storage) {
  room = storage.width() - Int(storage is :c_text(_))
  for index, found in deliver_all(kind, samples.map(sample => sample.value), storage) {
    text = samples[index].text
    expect found
      == if text.size <= room {
        stored_text(text, storage.width())
      } else {
        rejected(:out_of_range, storage)
      }
  }
}

test "every length is written whole in each field that it fits, and is an error in the others" {
  kind = each(kinds)
  for samples in samples_of(kind).chunks(150) {
    for width in 1..=41 {
      expect_whole_or_error(kind, samples, :text(width))
      expect_whole_or_error(kind, samples, :c_text(width))
    }
  }
}

fn one_of_each_length(kind: Kind) -> List<Sample> {
  samples_of(kind).group_by(sample => sample.text.size).values().map(group => group[0])
}

test "every length is written whole in a much wider field" {
  kind = each(Kind.int, :decimal(2), :decimal(18), :float)
  width = each(64, 65, 256, 257, 65_536, 65_537)
  expect_whole_or_error(kind, one_of_each_length(kind), each(Storage.text(width), :c_text(width)))
}

test "a number's text is whole in a row by itself and as a stand-in, with any indicator or none" {
  kind = each(Kind.int, :decimal(2), :decimal(18), :float)
  indicator = each<IndicatorStorage?>(none, :int16, :int32, :int64)
    .map(storage => Indicator { offset: 0, storage })
  for Sample { value, text } in one_of_each_length(kind) {
    stand_in = StandIn.of(value)
    binding = Binding { column: 0, storage: :text(40), offset: 8, stride: 48, indicator, stand_in }
    for storage in [Storage.text(text.size), :c_text(text.size + 1), :text(40)] {
      expect_same_as_plain([kind], [[value], [:null]], [Binding { ..binding, storage }], 1, [0])
    }

    expect Plan.new(
      [kind],
      [Binding { ..binding, storage: :c_text(text.size) }],
      1,
    ) fails :unfit_stand_in(0, :out_of_range)
  }
}
