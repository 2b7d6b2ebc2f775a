// A numeral is never stored as some other number, however it's spelled and however long it is.
// These fetch several rows at once, since a single row skips the quick reader.

import rowbind { Scale, Storage, Value }
import ./helpers { deliver_all, expect_same_as_plain, rejected, side_by_side, stored_int }

fn compare(texts: [Text], storages: [Storage]) {
  bindings = side_by_side(storages, slot: 12, field_at: 4, () => :int32)
  rows = texts.map(text => List.filled(1, Value.text(text)))
  expect_same_as_plain([:text], rows, bindings, rows.size, [0])
}

const signs: List<Text> = ["", "+", "-"]

test "every sign goes with every kind of digits, exponent and padding" {
  start = each(signs)
    + each("0", "7", "100", "2500", "007", "1.5", ".25", "12.", "1.50", "9223372036854775808")
  var exponents: List<Text> = [""]
  for size in [0, 1, 2, 3, 17, 20, 256, 1 << 16, 1 << 32] {
    for sign in signs { exponents.extend(["e{sign}{size}", "E{sign}0{size}"]) }
  }

  texts = exponents.flat_map(exponent => [start + exponent, " {start}{exponent}\t"])
  compare(texts, [:int8, :uint8, :int64, :uint64, :decimal(2), :decimal(18), :float32, :float64])
}

type Zeros = Int where 0 <= it <= 600
data Spelling { leading: Zeros, trailing: Zeros, places: Zeros, has_plus: Bool, is_upper: Bool }

// Writes units / 10^scale, with extra zeros and with the point anywhere. The exponent makes up for
// those.
fn Spelling.write(self, units: Int, scale: Scale) -> Text {
  var digits = "0".repeat(@leading) + "{units}".trim_prefix("-") + "0".repeat(@trailing)
  places = @places % (digits.size + 1)
  if places > 0 { digits.insert(digits.size - places, ".") }
  exponent = places - @trailing - scale
  "{@sign_of(units)}{digits}{if @is_upper { "E" } else { "e" }}{@sign_of(exponent)}{exponent.abs()}"
}

fn Spelling.sign_of(self, number: Int) -> Text {
  if number < 0 { "-" } else if @has_plus { "+" } else { "" }
}

test "any spelling of a number is stored as that number" (
  units: Int,
  scale: Scale,
  spelling: Spelling,
) {
  text = spelling.write(units, scale)
  values: List<Value> = [:text(text), :text("0")]
  expect deliver_all(:text, values, :decimal(scale))[0] == stored_int(units, :int64)
  if scale == 0 {
    expect deliver_all(:text, values, :uint64)[0]
      == if units < 0 { rejected(:out_of_range, :uint64) } else { stored_int(units, :uint64) }
  }
}

// Each of these would be a 7 if it were read from anywhere after its start.
fn compare_sevens(size: Size) {
  zeros = "0".repeat(size - 2)
  texts = ["0", "1", "-", "x", "."].map(first => "{first}{zeros}7") + ["7"]
  compare(texts, [:int32, :decimal(2), :float64])
}

test "the first byte counts in a numeral of any length" { compare_sevens(each(2..=300)) }

test "the first byte counts in a numeral whose length would be short without its high bits" {
  compare_sevens((1 << each(9..=17)) + each(-2, -1, 0, 1, 2, 9, 24))
}
