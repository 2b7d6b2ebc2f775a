import rowbind { Scale, Storage, Value }
import ./helpers { Delivered, deliver, deliver_all, rejected, stored, stored_int }

fn parsed(text: Str, storage: Storage) -> Delivered { deliver(:text, :text(text), storage) }

test "a number can be spelled in many ways" {
  zeros = "0".repeat(40)
  for text in [
    "120",
    "+120",
    " 120  ",
    "120.",
    "1.2E2",
    ".12e+3",
    "{zeros}120.{zeros}",
    "120{zeros}e-40",
  ] {
    expect parsed(text, :int8) == stored([120])
    expect parsed(text, :decimal(2)) == stored_int(12_000, :int64)
    expect parsed(text, :float32) == stored(F32(120).bits().le_bytes())
  }
}

test "text that isn't a number is an error" {
  storage = each(Storage.int32, Storage.float64)
  for text in [
    "", " ", "-", ".", "-.", "e1", "1e", "1e+", "1.2.3", "1 2", "--1", "0x10", "1,000", "1:", "/",
    "٣",
  ] {
    expect parsed(text, storage) == rejected(:not_a_number, storage)
  }
}

test "a number in text is never wrapped or cut" {
  expect parsed("18446744073709551615", :uint64) == stored([0xff; 8])
  expect parsed("18446744073709551616", :uint64) == rejected(:out_of_range, :uint64)
  expect parsed("-9223372036854775808", :int64) == stored_int(Int.min_value(), :int64)
  expect parsed("9223372036854775808", :int64) == rejected(:out_of_range, :int64)
  expect parsed("-1", :uint64) == rejected(:out_of_range, :uint64)
  expect parsed("19.999", :decimal(2)) == rejected(:inexact, :int64)
  expect parsed("1.00000000000000000000000001", :int8) == rejected(:inexact, :int8)
}

test "a minus sign counts when there's an exponent too" {
  expect parsed("-1.5e-1", :decimal(2)) == stored_int(-15, :int64)
  expect parsed("-2500e-2", :decimal(2)) == stored_int(-2500, :int64)
  expect parsed("-100e-2", :uint8) == rejected(:out_of_range, :uint8)
}

test "a long numeral among other rows is read from its start" {
  zeros = "0".repeat(255)
  texts: List<Text> = ["7", "1{zeros}7", "x".repeat(256) + "7", "0{zeros}7"]
  seven = stored_int(7, :int32)
  expect deliver_all(:text, texts.map(text => Value.text(text)), :int32)
    == [seven, rejected(:out_of_range, :int32), rejected(:not_a_number, :int32), seven]
}

test "a huge exponent only fits if the number is zero" {
  huge = "9".repeat(30)
  expect parsed("1e{huge}", :int8) == rejected(:out_of_range, :int8)
  expect parsed("1e-{huge}", :int8) == rejected(:inexact, :int8)
  expect parsed("-0.0e{huge}", :uint8) == stored([0])
  expect parsed("0e-{huge}", :float32) == stored([0; 4])
  expect parsed(each("1e39", "1e-46"), :float32) == rejected(:out_of_range, :float32)
  expect parsed(each("1e309", "1e-400"), :float64) == rejected(:out_of_range, :float64)
}

test "only a float can be infinite" {
  expect parsed("-Infinity", :float32) == stored([0, 0, 0x80, 0xff])
  expect parsed("-Infinity", :int32) == rejected(:not_a_number, :int32)
}

test "a number is written as text whole or not at all" {
  expect deliver(:int, :int(-120), :text(4)) == stored("-120")
  expect deliver(:int, :int(-120), :c_text(4)) == rejected(:out_of_range, :c_text(4))
  expect deliver(:int, :int(0), :text(1)) == stored("0")
  expect deliver(:decimal(3), :decimal(-50), :text(6)) == stored("-0.050")
  expect deliver(:decimal(18), :decimal(Int.min_value()), :text(21))
    == stored("-9.223372036854775808")
  expect deliver(:float, :float(-0.0), :text(2)) == stored("-0")
  expect deliver(:float, :float(0.25), :text(4)) == stored("0.25")
  expect deliver(:float, :float(0.25), :text(3)) == rejected(:out_of_range, :text(3))
}

test "a null is neither a bad number nor a zero" {
  null = Delivered { field: [0], indicator: -1, trouble: none }
  expect deliver(:text, :null, :int8) == null
  expect deliver(each(:int, :decimal(2), :float), :null, :text(1)) == null
}

test "a decimal reads back from its text" (units: Int, scale: Scale) {
  written = deliver(:decimal(scale), :decimal(units), :text(21))
  text = try written.field[..written.indicator].utf8()
  expect parsed(text, :decimal(scale)) == stored_int(units, :int64)
}

test "a float reads back from its text" (number: F64) {
  written = deliver(:float, :float(number), :text(32))
  text = try written.field[..written.indicator].utf8()
  expect parsed(text, :float64) == stored(number.bits().le_bytes())
}

// Padding takes a number off the fast path.
test "padding makes no difference to any short text" {
  symbols = ["", "0", "7", ".", "-", "e"]
  text = "{each(symbols)}{each(symbols)}{each(symbols)}{each(symbols)}"
  expect parsed(text, :decimal(1)) == parsed(" {text}", :decimal(1))
}
