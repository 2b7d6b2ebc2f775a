// Shows that a text's bytes are within their limits just when it has the form of a date.

part of date_parsing

// What's left of a text's byte once the template has been taken out.
spec fn value_of(at: Int, byte: u8) -> u8 {
  if at == 10 and byte == 'T' { 0 } else { byte ^ byte_of(template[(at / 8).clamp(0, 3)], at) }
}

spec fn are_within_limits(values: Bytes32) -> Bool {
  every at in 0..32 { byte_of(values[at / 8], at) <= byte_of(limits[at / 8], at) }
}

// Whether each byte is at most 9, and is the text's digit if it isn't in a mark's place.
spec fn has_digits_of(values: Bytes32, text: [u8]) -> Bool {
  opaque

  every at in 0..32 {
    byte_of(values[at / 8], at) <= 9
      and (at is 4 | 7 | 10 | 13 | 16 | 19 or byte_of(values[at / 8], at) == digit_at(text, at))
  }
}

proof fn reads_form(text: [u8], values: Bytes32) {
  require text.size <= nanos_size
  require every at in 0..32 {
    byte_of(values[at / 8], at) == if at < text.size { value_of(at, text[at]) } else { 0 }
  }

  claim are_within_limits(values) == every at, byte in text { belongs_at(at, byte) }
  claim if are_within_limits(values) { has_digits_of(values, text) }

  prove every at, byte in text {
    belongs_at(at, byte) == (byte_of(values[at / 8], at) <= byte_of(limits[at / 8], at))
      and (not belongs_at(at, byte)
        or at is 4 | 7 | 10 | 13 | 16 | 19
        or byte_of(values[at / 8], at) == byte - '0')
  }
}
