// Converts numbers, and fails where one doesn't fit.

import ./report { Trouble }

// The values that an integer field can hold.
pub data Limits { low: Int, high: u64 }

pub inline fn Limits.fit(self, number: Int) -> Int fails Trouble {
  claim if @low <= number <= @high { succeeds and result == number } else { fails }

  if number < @low or number > Int(min(@high, u64(Int.max_value()))) { fail :out_of_range }
  number
}

pub inline fn multiply(units: Int, factor: Int) -> Int fails Trouble {
  claim succeeds == (Int.min_value() <= units * factor <= Int.max_value())
  claim if succeeds { result == units * factor }

  units.checked_mul(factor) else fail :out_of_range
}

pub inline fn divide(units: Int, divisor: Int) -> Int fails Trouble {
  require divisor >= 1
  claim if units % divisor == 0 { succeeds and result * divisor == units } else { fails }

  if units % divisor != 0 { fail :inexact }
  units / divisor
}
