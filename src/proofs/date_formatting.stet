// Shows that digits in the template's gaps make a text that has those digits.

part of date_formatting

// The tens of a number at 0, its ones at 1, and nothing anywhere else.
spec fn digit_of(number: Int, at: Int) -> Int {
  if at == 0 { number / 10 } else if at == 1 { number % 10 } else { 0 }
}

spec fn is_spelled(digits: Bytes32, text: Packed) -> Bool {
  every at in 0..32 {
    byte_of(text.words[at / 8], at)
      == if at < text.size {
        byte_of(digits[at / 8], at) | byte_of(template[at / 8], at)
      } else {
        0
      }
  }
}

spec fn is_mark(at: Int) -> Bool { at is 4 | 7 | 10 | 13 | 16 | 19 }

proof fn spells_digits(digits: Bytes32, text: Packed) {
  require is_spelled(digits, text)
  claim text.is_padded()
  claim if text.size <= 29 and every at in 0..32 {
    byte_of(digits[at / 8], at) <= if is_mark(at) or at >= text.size { 0 } else { 9 }
  } {
    (every at, byte in text.bytes() { belongs_at(at, byte) and byte != 'T' })
      and every at in 0..32 {
        is_mark(at) or digit_at(text.bytes(), at) == byte_of(digits[at / 8], at)
      }
  }

  prove every at in 0..min(text.size, 29) {
    digit = byte_of(digits[at / 8], at)
    if digit <= if is_mark(at) { 0 } else { 9 } {
      belongs_at(at, text.bytes()[at])
        and text.bytes()[at] != 'T'
        and (is_mark(at) or text.bytes()[at] == '0' + digit)
    }
  } by {
    spells_byte(at, byte_of(digits[at / 8], at))
  }
}

proof fn spells_byte(at: Int, digit: u8) {
  require 0 <= at < 29

  spec byte = digit | byte_of(template[at / 8], at)
  claim if digit <= if is_mark(at) { 0 } else { 9 } {
    belongs_at(at, byte) and byte != 'T' and (is_mark(at) or byte == '0' + digit)
  }
}
