import rowbind { Storage, Value }
import ./helpers { deliver, rejected, stored, stored_int }

const ranges: List<(Storage, i128, i128)> = [
  (:int8, -128, 127),
  (:int16, -32_768, 32_767),
  (:int32, -2_147_483_648, 2_147_483_647),
  (:int64, -9_223_372_036_854_775_808, 9_223_372_036_854_775_807),
  (:uint8, 0, 255),
  (:uint16, 0, 65_535),
  (:uint32, 0, 4_294_967_295),
  (:uint64, 0, 18_446_744_073_709_551_615),
]

test "an integer fits up to each end of its storage's range, and no further" {
  for (storage, low, high) in ranges {
    for number in [low - 1, low, high, high + 1] {
      expected = if low <= number <= high {
        stored_int(number, storage)
      } else {
        rejected(:out_of_range, storage)
      }

      if Int.of(number) is some(int) { expect deliver(:int, :int(int), storage) == expected }
    }
  }
}

test "a decimal changes its scale only if no digit is lost" {
  expect deliver(:decimal(2), :decimal(-1999), :decimal(2)) == stored_int(-1999, :int64)
  expect deliver(:decimal(2), :decimal(1999), :decimal(4)) == stored_int(199_900, :int64)
  expect deliver(:decimal(2), :decimal(-1900), :int8) == stored_int(-19, :int8)
  expect deliver(:decimal(2), :decimal(1999), :decimal(1)) == rejected(:inexact, :int64)
  expect deliver(:decimal(2), :decimal(-1), :uint8) == rejected(:inexact, :uint8)
  expect deliver(:decimal(2), :decimal(12_800), :int8) == rejected(:out_of_range, :int8)
  expect deliver(:int, :int(9), :decimal(18)) == stored_int(9_000_000_000_000_000_000, :int64)
  expect deliver(:int, :int(10), :decimal(18)) == rejected(:out_of_range, :int64)
}

test "an integer becomes a float only if it's exact" {
  expect deliver(:int, :int(1 << 24), :float32) == stored(F32(16_777_216).bits().le_bytes())
  expect deliver(:int, :int((1 << 24) + 1), :float32) == rejected(:inexact, :float32)
  expect deliver(:int, :int((1 << 53) + 1), :float64) == rejected(:inexact, :float64)
  expect deliver(:int, :int(Int.max_value()), :float64) == rejected(:inexact, :float64)
  expect deliver(:int, :int(Int.min_value()), :float64) == stored([0, 0, 0, 0, 0, 0, 0xe0, 0xc3])
}

test "a decimal becomes the nearest float, rounded only once" {
  expect deliver(:decimal(2), :decimal(1999), :float64) == stored(F64(19.99).bits().le_bytes())
  expect deliver(:decimal(2), :decimal(1999), :float32) == stored(F32(19.99).bits().le_bytes())

  // As an F64 this is 16,777,217, which would then round down.
  expect deliver(:decimal(10), :decimal(167_772_170_000_000_001), :float32)
    == stored(F32(16_777_218).bits().le_bytes())
}

test "a numeral or a decimal with places may round in a float field, even if it's whole" {
  rounded = stored(F32(16_777_216).bits().le_bytes())
  expect deliver(:text, :text("16777217"), :float32) == rounded
  expect deliver(:decimal(2), :decimal(1_677_721_700), :float32) == rounded
}

test "a float32 is rounded, but never to infinity or to zero" {
  for number in [0.1, -0.0, 3.4e38, 1e-45, F64.infinity(), F64.nan()] {
    expect deliver(:float, :float(number), :float32) == stored(F32(number).bits().le_bytes())
  }

  for number in [3.5e38, -3.5e38, 1e-46] {
    expect deliver(:float, :float(number), :float32) == rejected(:out_of_range, :float32)
    expect deliver(:float, :float(number), :float64) == stored(number.bits().le_bytes())
  }
}

test "a NaN loses its sign and payload in a float field" {
  nan = Value.float(F64.from_bits(0xfff8_0000_0000_0001))
  expect deliver(:float, nan, :float64) == stored([0, 0, 0, 0, 0, 0, 0xf8, 0x7f])
  expect deliver(:float, nan, :float32) == stored([0, 0, 0xc0, 0x7f])
}

test "a float becomes an integer or a decimal only if it fits" {
  two_to_63 = 9_223_372_036_854_775_808.0
  expect deliver(:float, :float(-two_to_63), :int64) == stored_int(Int.min_value(), :int64)
  expect deliver(:float, :float(two_to_63), :int64) == rejected(:out_of_range, :int64)
  expect deliver(:float, :float(two_to_63), :uint64) == stored_int(1 << 63, :uint64)
  expect deliver(:float, :float(-0.0), :uint8) == stored([0])
  expect deliver(:float, :float(2.5), :int32) == rejected(:inexact, :int32)
  expect deliver(:float, :float(-19.99), :decimal(2)) == stored_int(-1999, :int64)
  expect deliver(:float, :float(19.999), :decimal(2)) == rejected(:inexact, :int64)
  for number in [-1.0, 2.0 * two_to_63, F64.infinity(), F64.nan()] {
    expect deliver(:float, :float(number), :uint64) == rejected(:out_of_range, :uint64)
  }
}
