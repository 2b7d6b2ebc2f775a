// The quick forms of the conversions in numbers.stet and floats.stet. They have no branches, so
// they can run in vectors. Each returns a field's bits, and whether it's sure that the exact form
// would too.

import ./numbers { Limits }
import ./specs/rules { fits_float32 }

// No two numbers with this many digits round to the same F64.
pub const max_units = 999_999_999_999_999

// Adding this to a float below 2^51 rounds it to an integer, which is left in the sum's low bits.
const shifter = F64(3 << 51)

// Rounds a float to an integer. One that's beyond 2^51, or a NaN, gives a number that's beyond it
// too.
pub inline fn nearest(number: F64) -> Int { Int.wrap((number + shifter).bits() -% shifter.bits()) }

// Narrows limits to the numbers that `nearest` can be trusted with.
pub inline fn trusted(limits: Limits) -> Limits {
  Limits { low: max(limits.low, -max_units), high: min(limits.high, max_units) }
}

// Floats only propose an integer here. Whether it fits is decided in integers, where it's proved.
pub inline fn float_to_units(number: F64, factor: F64, limits: Limits) -> (u64, Bool) {
  claim if result.1 { limits.low <= Int.wrap(result.0) <= limits.high }

  // If the nearest units read back as the number, then they're the digits that it prints as.
  units = nearest(number * factor)
  reads_back = (number * factor + shifter - shifter) / factor == number
  (u64.wrap(units), trusted(limits).has(units) & reads_back)
}

pub inline fn scale_up(units: Int, factor: Int) -> (u64, Bool) {
  require factor >= 1
  claim if result.1 { Int.wrap(result.0) == units * factor }

  limit = Int.max_value() / factor
  (u64.wrap(units *% factor), (units >= -limit) & (units <= limit))
}

// The quotient is only a guess, until it has been multiplied back.
pub inline fn scale_down(units: Int, divisor: Int, limits: Limits) -> (u64, Bool) {
  require divisor >= 1
  claim if result.1 {
    Int.wrap(result.0) * divisor == units and limits.low <= Int.wrap(result.0) <= limits.high
  }

  quotient = nearest(widen(units).0 / F64(divisor))
  (product, is_exact) = scale_up(quotient, divisor)
  (u64.wrap(quotient), limits.has(quotient) & is_exact & (Int.wrap(product) == units))
}

// Converts an integer to a float, which AVX2 has no instruction for.
pub inline fn widen(number: Int) -> (F64, Bool) {
  wide = F64.from_bits(shifter.bits() +% u64.wrap(number)) - shifter
  (wide, (number >= -max_units) & (number <= max_units))
}

pub inline fn narrow(number: F64) -> (u64, Bool) {
  claim if result.1 { fits_float32(number) and result.0 == F32(number).bits() }

  (u64(F32(number).bits()), (number == 0.0) | ((number.abs() >= 1e-44) & (number.abs() <= 3.4e38)))
}

// Rounds a number that's 0 or within an F32's normal range, given an estimate that's off by less
// than 16 in its last place. That error only matters next to the middle of two F32s.
pub inline fn narrow_estimate(estimate: F64) -> (u64, Bool) {
  (u64(F32(estimate).bits()), ((estimate.bits() +% 0x1000_0010) & 0x1fff_ffe0) != 0)
}
