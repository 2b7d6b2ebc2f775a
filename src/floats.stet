// Converts numbers to and from floats.

import ./batch { Scale }
import ./numbers { Limits }
import ./report { Trouble }

pub type Precision = single | double

// Returns the bits of the nearest float. A number that would become infinite or zero doesn't fit.
pub inline fn from_float(number: F64, precision: Precision) -> u64 fails Trouble {
  if precision is :double { return number.bits() }
  narrow = F32(number)
  if number.is_finite() and not narrow.is_finite() { fail :out_of_range }
  if narrow == 0.0 and number != 0.0 { fail :out_of_range }
  narrow.bits()
}

// An integer is often an id or a count, so it's never rounded.
pub inline fn from_int(number: Int, precision: Precision) -> u64 fails Trouble {
  rounded = if precision is :double { F64(number) } else { F64(F32(number)) }
  if rounded.to_int() != number { fail :inexact }
  from_float(rounded, precision)
}

// Returns the bits of the nearest float.
pub inline fn from_decimal(units: Int, scale: Scale, precision: Precision) -> u64 {
  wide = F64.from_decimal(units, -scale)
  if precision is :double { return wide.bits() }

  // Rounding twice can only go wrong if the first lands halfway between two F32s.
  is_halfway = (wide.bits() & 0x1fff_ffff) == 0x1000_0000
  if not is_halfway { return F32(wide).bits() }
  narrow = "{units}e-{scale}".to_f32() else panic("every decimal is within an F32's range")
  narrow.bits()
}

// Returns the bits of an integer that counts units of 10^-scale. A float with a fraction stands for
// the digits that it prints as, so 19.99 is 1999 hundredths.
pub inline fn to_units(number: F64, scale: Scale, limits: Limits) -> u64 fails Trouble {
  claim if succeeds {
    limits.admits(result)
  } else {
    fails :out_of_range | :inexact | :not_a_number
  }

  if number.is_nan() or number.abs() >= 18_446_744_073_709_551_616.0 { fail :out_of_range }
  if number == number.floor() {
    return limits.fit_scaled(number < 0.0, u64(number.abs()), scale)
  }

  (digits, exponent) = number.abs().decimal_digits() else panic("the number is finite")
  if exponent + scale < 0 { fail :inexact }
  limits.fit_scaled(number < 0.0, u64(digits), exponent + scale)
}
