// Reads numbers from text, and writes them as text.

import ./batch { Scale }
import ./floats { Precision, from_float }
import ./numbers { Limits, powers_of_ten }
import ./report { Trouble }

const digit = ascii_set("0123456789")

// The parts of a number such as -12.50e3.
data Numeral { is_negative: Bool, whole: [u8], fraction: [u8], exponent: Int }

// Returns the bits of an integer that counts units of 10^-scale. Spaces around the number are
// ignored, since a database pads a CHAR column with them.
pub inline fn parse_units(text: [u8], scale: Scale, limits: Limits) -> u64 fails Trouble {
  claim if succeeds {
    limits.admits(result) and has_sign_of(text, result, limits)
  } else {
    fails :out_of_range | :inexact | :not_a_number
  }

  (is_negative, body) = split_sign(text)
  if read_short(body) is some((digits, places)) and places <= scale {
    return limits.fit_scaled(is_negative, digits, scale - places)
  }

  parse_any_units(text, scale, limits)
}

// Whether a field's bits are 0, or else are negative just when the text begins with a minus sign.
spec fn has_sign_of(text: [u8], bits: u64, limits: Limits) -> Bool {
  if text.trim().first() == '-' {
    bits == 0 or bits - (1 << 64) >= limits.low
  } else {
    bits <= limits.high
  }
}

// Reads the usual kind of number in one pass: up to 19 digits, perhaps with a point among them.
// Returns the digits, and how many of them follow the point.
inline fn read_short(text: [u8]) -> (u64, Size)? {
  if text.is_empty() or text.size > 19 { return none }
  var digits = u64(0), places: Size = 0
  for index, byte in text {
    if byte.is_digit() {
      digits = digits * 10 + u64(byte - '0')
    } else if byte == '.' and places == 0 and index + 1 < text.size {
      places = text.size - index - 1
    } else {
      return none
    }
  }

  (digits, places)
}

fn parse_any_units(text: [u8], scale: Scale, limits: Limits) -> u64 fails Trouble {
  claim if succeeds {
    limits.admits(result) and has_sign_of(text, result, limits)
  } else {
    fails :out_of_range | :inexact | :not_a_number
  }

  numeral = split(text.trim()) else fail :not_a_number
  if numeral.is_zero() { return 0 }

  // Without its trailing zeros, the number needs every digit that it has.
  fraction = numeral.fraction.trim_end_chars("0")
  whole = if fraction.is_empty() { numeral.whole.trim_end_chars("0") } else { numeral.whole }
  zeros = numeral.exponent + scale + (numeral.whole.size - whole.size) - fraction.size
  if zeros < 0 { fail :inexact }
  limits.fit_scaled(numeral.is_negative, append_digits(append_digits(0, whole), fraction), zeros)
}

// Returns the bits of the nearest float. A number that would become infinite or zero doesn't fit.
pub fn parse_float(text: [u8], precision: Precision) -> u64 fails Trouble {
  claim if fails { fails :out_of_range | :not_a_number }

  bare = text.trim()
  parsed = if precision is :double {
    bare.to_float()
  } else {
    bare.to_f32().map(narrow => F64(narrow))
  }

  if parsed is some(number) and (number != 0.0 or split(bare)?.is_zero() == true) {
    return from_float(number, precision)
  }

  if split(bare) is not none { fail :out_of_range }
  from_float(bare.to_inf_or_nan() else fail :not_a_number, precision)
}

// Replaces `numeral` with a decimal that has all of its places.
pub inline fn write_decimal(units: Int, scale: Scale, edit numeral: List<u8>) {
  numeral.clear()
  if scale == 0 { return numeral.extend_number(units, 10) }
  one = Int(powers_of_ten[scale])
  if units < 0 { numeral.push('-') }
  numeral.extend_number((units / one).abs(), 10)

  // Adding `one` keeps the fraction's leading zeros, and the point then takes its place.
  point = numeral.size
  numeral.extend_number(one + (units % one).abs(), 10)
  numeral[point] = '.'
}

// Replaces `numeral` with the shortest digits that read back as the same float.
pub fn write_float(number: F64, edit numeral: Text) {
  numeral.clear()
  if number.bits() == F64(-0.0).bits() { numeral.push('-') }  // Interpolation drops this sign.
  numeral.add("{number}")
}

fn split(text: [u8]) -> Numeral? {
  (is_negative, body) = split_sign(text)
  point = body.skip(0, digit)
  after_point = if body.get(point) == '.' { point + 1 } else { point }
  end = body.skip(after_point, digit)
  if point == 0 and end == after_point { return none }
  exponent = if end == body.size { 0 } else { try parse_exponent(body[end..]) }
  Numeral { is_negative, whole: body[..point], fraction: body[after_point..end], exponent }
}

fn parse_exponent(text: [u8]) -> Int? {
  if text[0].lower_ascii() != 'e' { return none }
  (is_negative, digits) = split_sign(text[1..])

  // Exponents beyond 2^56 all have the same outcome, since no text has the digits to offset one.
  size = try digits.parse_size_clamped()
  if is_negative { -size } else { size }
}

fn split_sign(text: [u8]) -> (Bool, [u8]) {
  if text.first() is some('-' | '+') { (text[0] == '-', text[1..]) } else { (false, text) }
}

fn Numeral.is_zero(self) -> Bool {
  @whole.all(byte => byte == '0') and @fraction.all(byte => byte == '0')
}

fn append_digits(start: u64, digits: [u8]) -> u64 fails Trouble {
  var number = start
  for byte in digits {
    number = u64.of(i128(number) * 10 + (byte - '0')) else fail :out_of_range
  }

  number
}
