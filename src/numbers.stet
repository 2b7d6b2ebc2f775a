// Converts numbers, and fails where one doesn't fit.

import ./report { Trouble }

pub const powers_of_ten: List<u64> = List.filled_by(20, exponent => u64(10).pow(exponent))

// The values that an integer field can hold, which always include 0.
pub data Limits { low: Int, high: u64 } where low <= 0

// Whether these are the 64 bits of a number in the range, in two's complement if it's negative.
pub spec fn Limits.admits(self, bits: u64) -> Bool { bits <= @high or bits - (1 << 64) >= @low }

pub inline fn Limits.has(self, number: Int) -> Bool {
  claim result == (@low <= number <= @high)

  (number >= @low) & (number <= Int(min(@high, u64(Int.max_value()))))
}

pub inline fn Limits.fit(self, number: Int) -> Int fails Trouble {
  claim if @low <= number <= @high { succeeds and result == number } else { fails }

  if not @has(number) { fail :out_of_range }
  number
}

// Returns the two's complement of ±digits × 10^zeros. Unlike fit, this reaches all of a u64's
// range.
pub inline fn Limits.fit_scaled(self, is_negative: Bool, digits: u64, zeros: Int) -> u64
    fails Trouble {
  require zeros >= 0
  claim if succeeds { @admits(result) }
  claim if zeros < 20 {
    exact = (if is_negative { -1 } else { 1 }) * digits * u64(10).pow(zeros)
    bits = if exact < 0 { exact + (1 << 64) } else { exact }
    if @low <= exact <= @high { succeeds and result == bits } else { fails }
  } else {
    if digits == 0 { succeeds and result == 0 } else { fails }
  }

  if digits == 0 { return 0 }
  factor = powers_of_ten.get(zeros) else fail :out_of_range
  magnitude = i128(digits.checked_mul(factor) else fail :out_of_range)
  number = if is_negative { -magnitude } else { magnitude }
  if number < @low or number > @high { fail :out_of_range }
  u64.wrap(number)
}

pub inline fn multiply(units: Int, factor: Int) -> Int fails Trouble {
  claim succeeds == (Int.min_value() <= units * factor <= Int.max_value())
  claim if succeeds { result == units * factor }

  units.checked_mul(factor) else fail :out_of_range
}

pub inline fn divide(units: Int, divisor: Int) -> Int fails Trouble {
  require divisor >= 1
  claim if units % divisor == 0 { succeeds and result * divisor == units } else { fails }

  if units % divisor != 0 { fail :inexact }
  units / divisor
}
