import rowbind { Storage }
import ./helpers { deliver, rejected, stored_int }

const ranges: List<(Storage, i128, i128)> = [
  (:int8, -128, 127),
  (:int16, -32_768, 32_767),
  (:int32, -2_147_483_648, 2_147_483_647),
  (:int64, -9_223_372_036_854_775_808, 9_223_372_036_854_775_807),
  (:uint8, 0, 255),
  (:uint16, 0, 65_535),
  (:uint32, 0, 4_294_967_295),
  (:uint64, 0, 18_446_744_073_709_551_615),
]

test "an integer fits up to each end of its storage's range, and no further" {
  for (storage, low, high) in ranges {
    for number in [low - 1, low, high, high + 1] {
      expected = if low <= number <= high {
        stored_int(number, storage)
      } else {
        rejected(:out_of_range, storage)
      }

      if Int.of(number) is some(int) { expect deliver(:int, :int(int), storage) == expected }
    }
  }
}

test "a decimal changes its scale only if no digit is lost" {
  expect deliver(:decimal(2), :decimal(-1999), :decimal(2)) == stored_int(-1999, :int64)
  expect deliver(:decimal(2), :decimal(1999), :decimal(4)) == stored_int(199_900, :int64)
  expect deliver(:decimal(2), :decimal(-1900), :int8) == stored_int(-19, :int8)
  expect deliver(:decimal(2), :decimal(1999), :decimal(1)) == rejected(:inexact, :int64)
  expect deliver(:decimal(2), :decimal(-1), :uint8) == rejected(:inexact, :uint8)
  expect deliver(:decimal(2), :decimal(12_800), :int8) == rejected(:out_of_range, :int8)
  expect deliver(:int, :int(9), :decimal(18)) == stored_int(9_000_000_000_000_000_000, :int64)
  expect deliver(:int, :int(10), :decimal(18)) == rejected(:out_of_range, :int64)
}
