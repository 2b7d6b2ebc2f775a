// The quick forms of the conversions in numbers.stet and floats.stet. They have no branches, so
// they can run in vectors. Each returns a field's bits, and whether it's sure that the exact form
// would too.

import ./batch { Scale }
import ./numbers { Limits, powers_of_ten }

// No two numbers with this many digits round to the same F64.
const max_units = 999_999_999_999_999

// Adding this to a float below 2^51 rounds it to an integer, which is left in the sum's low bits.
const shifter = F64(3 << 51)

// The integers from `low` to `high`, which count units of 1 / factor.
pub type Units { factor: F64, low: F64, high: F64 }

pub fn Units.new(scale: Scale, limits: Limits) -> Units {
  Units {
    factor: F64(powers_of_ten[scale]),
    low: F64(max(limits.low, -max_units)),
    high: F64(min(limits.high, max_units)),
  }
}

// Takes a whole number of units.
pub inline fn Units.fit(self, units: F64) -> (u64, Bool) {
  ((units + shifter).bits() -% shifter.bits(), (units >= @low) & (units <= @high))
}

// If the nearest units read back as the number, then they're the digits that it prints as.
pub inline fn Units.of_float(self, number: F64) -> (u64, Bool) {
  units = number * @factor + shifter - shifter
  (bits, fits) = @fit(units)
  (bits, fits & (units / @factor == number))
}

pub inline fn Units.of_quotient(self, number: Int, divisor: F64) -> (u64, Bool) {
  (wide, is_exact) = widen(number)
  units = wide / divisor + shifter - shifter
  (bits, fits) = @fit(units)
  (bits, is_exact & fits & (units * divisor == wide))
}

// Converts an integer to a float, which AVX2 has no instruction for.
pub inline fn widen(number: Int) -> (F64, Bool) {
  wide = F64.from_bits(shifter.bits() +% u64.wrap(number)) - shifter
  (wide, (number >= -max_units) & (number <= max_units))
}

pub inline fn narrow(number: F64) -> (u64, Bool) {
  (u64(F32(number).bits()), (number == 0.0) | ((number.abs() >= 1e-44) & (number.abs() <= 3.4e38)))
}

// Rounds a number that's 0 or within an F32's normal range, given an estimate that's off by less
// than 16 in its last place. That error only matters next to the middle of two F32s.
pub inline fn narrow_estimate(estimate: F64) -> (u64, Bool) {
  (u64(F32(estimate).bits()), ((estimate.bits() +% 0x1000_0010) & 0x1fff_ffe0) != 0)
}
