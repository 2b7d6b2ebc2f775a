// Shows that digits in the template's gaps make a text that has those digits.

part of date_formatting

// The tens of a number at 0, its ones at 1, and nothing anywhere else.
spec fn digit_of(number: Int, at: Int) -> Int {
  if at == 0 { number / 10 } else if at == 1 { number % 10 } else { 0 }
}

spec fn is_spelled(digits: Bytes32, text: Packed) -> Bool {
  every at in 0..32 {
    byte_of(text.words[at / 8], at)
      == if at < text.size {
        byte_of(digits[at / 8], at) | byte_of(template[at / 8], at)
      } else {
        0
      }
  }
}

spec fn is_mark(at: Int) -> Bool { at is 4 | 7 | 10 | 13 | 16 | 19 }

// The number that a byte and the next one make.
spec fn pair_in(digits: Bytes32, at: Int) -> Int {
  require 0 <= at < 31

  10 * byte_of(digits[at / 8], at) + byte_of(digits[(at + 1) / 8], at + 1)
}

spec fn are_digits_of(parts: Parts, digits: Bytes32) -> Bool {
  (every at in 0..32 {
    byte_of(digits[at / 8], at) <= if is_mark(at) or at >= 26 { 0 } else { 9 }
  })
    and parts.year == 100 * pair_in(digits, 0) + pair_in(digits, 2)
    and parts.month == pair_in(digits, 5)
    and parts.day == pair_in(digits, 8)
    and parts.hour == pair_in(digits, 11)
    and parts.minute == pair_in(digits, 14)
    and parts.second == pair_in(digits, 17)
    and parts.nanos / 1000
      == 10_000 * pair_in(digits, 20) + 100 * pair_in(digits, 22) + pair_in(digits, 24)
}

// A text that ends at the last place that isn't 0 has all of a timestamp's parts.
proof fn spells_parts(parts: Parts, digits: Bytes32, text: Packed) {
  require are_digits_of(parts, digits) and is_spelled(digits, text) and parts.nanos % 1000 == 0
  require text.size == 19
    or (21 <= text.size <= 26 and byte_of(digits[(text.size - 1) / 8], text.size - 1) != 0)
  require every at in text.size..26 { byte_of(digits[at / 8], at) == 0 }
  claim text.size == text_size(parts.nanos / 1000)
  claim text.is_padded() and has_date_form(text.bytes()) and text.bytes()[10] == ' '
  claim parts_in_text(text.bytes()) == parts

  prove every at in 0..32 {
    byte_of(digits[at / 8], at) <= if is_mark(at) or at >= text.size { 0 } else { 9 }
  }

  spells_digits(digits, text)
}

proof fn spells_digits(digits: Bytes32, text: Packed) {
  require is_spelled(digits, text)
  claim text.is_padded()
  claim if text.size <= 29 and every at in 0..32 {
    byte_of(digits[at / 8], at) <= if is_mark(at) or at >= text.size { 0 } else { 9 }
  } {
    (every at, byte in text.bytes() { belongs_at(at, byte) and byte != 'T' })
      and every at in 0..32 {
        is_mark(at) or digit_at(text.bytes(), at) == byte_of(digits[at / 8], at)
      }
  }

  prove every at in 0..min(text.size, 29) {
    digit = byte_of(digits[at / 8], at)
    if digit <= if is_mark(at) { 0 } else { 9 } {
      belongs_at(at, text.bytes()[at])
        and text.bytes()[at] != 'T'
        and (is_mark(at) or text.bytes()[at] == '0' + digit)
    }
  } by {
    spells_byte(at, byte_of(digits[at / 8], at))
  }
}

proof fn spells_byte(at: Int, digit: u8) {
  require 0 <= at < 29

  spec byte = digit | byte_of(template[at / 8], at)
  claim if digit <= if is_mark(at) { 0 } else { 9 } {
    belongs_at(at, byte) and byte != 'T' and (is_mark(at) or byte == '0' + digit)
  }
}
