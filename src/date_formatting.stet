// Writes a date or a timestamp as text, eight bytes at a time and with no branches, so that it can
// run in vectors.

part proofs/date_formatting

import ./calendar { Date }
import ./date_parsing { date_size, seconds_size, template }
import ./packed { Bytes32, Packed, byte_of, first_bytes }
import ./specs/moments { Parts, belongs_at, digit_at, has_date_form, parts_in_text, text_size }
import ./stamp { Stamp }

// Writes YYYY-MM-DD.
pub inline fn spell_date(date: Date) -> Packed {
  claim if date.year <= 9999 and date.month <= 99 and date.day <= 99 {
    result.size == 10
      and result.is_padded()
      and has_date_form(result.bytes())
      and parts_in_text(result.bytes())
        == Parts { year: date.year, month: date.month, day: date.day }
  }

  digits = [year_and_month(date), spell_pair(date.day), 0, 0]
  text = with_template(digits, date_size)
  proof spells_digits(digits, text)
  text
}

// Adds HH:MM:SS, and as many of six places as it takes.
pub inline fn spell_timestamp(stamp: Stamp) -> Packed {
  claim if stamp.is_sound() and stamp.nanos % 1000 == 0 {
    result.size == text_size(stamp.nanos / 1000)
      and result.is_padded()
      and has_date_form(result.bytes())
      and result.bytes()[10] == ' '
      and parts_in_text(result.bytes()) == stamp.parts()
  }

  digits = timestamp_digits(stamp)

  // The digits are still plain numbers, so trailing zeros are zero bytes.
  fraction = digits[2] >> 32 | digits[3] <<% 32
  prove every at in 0..8 {
    byte_of(fraction, at) == byte_of(digits[(20 + at) / 8], 20 + at)
  }

  text = with_template(digits, size_with(fraction))
  proof if stamp.is_sound() and stamp.nanos % 1000 == 0 {
    spells_parts(stamp.parts(), digits, text)
  }

  text
}

// Puts each of a timestamp's digits in the byte that its text has it in.
inline fn timestamp_digits(stamp: Stamp) -> Bytes32 {
  claim if stamp.is_sound() { are_digits_of(stamp.parts(), result) }

  micros = stamp.nanos / 1000
  [
    year_and_month(stamp.date),
    spell_pairs(stamp.date.day, 0, stamp.time.hour, 3, stamp.time.minute, 6),
    spell_pairs(stamp.time.second, 1, micros / 10_000, 4, micros / 100 % 100, 6),
    spell_pair(micros % 100),
  ]
}

// Turns digits into characters, and puts the marks between them.
inline fn with_template(digits: Bytes32, size: Size) -> Packed {
  require size <= 32
  claim result.size == size and is_spelled(digits, result)

  // A loop here would keep the caller's out of the vectors.
  words = [
    first_bytes(digits[0] | template[0], size),
    first_bytes(digits[1] | template[1], size - 8),
    first_bytes(digits[2] | template[2], size - 16),
    first_bytes(digits[3] | template[3], size - 24),
  ]

  Packed { size, words }
}

inline fn year_and_month(date: Date) -> u64 {
  spell_pairs(date.year / 100, 0, date.year % 100, 2, date.month, 5)
}

// The size of a timestamp whose fraction has these digits. AVX2 can't count leading zeros.
inline fn size_with(fraction: u64) -> Size {
  claim if fraction < 1 << 48 {
    (result == seconds_size or (21 <= result <= 26 and byte_of(fraction, result - 21) != 0))
      and every place in 0..6 { 20 + place < result or byte_of(fraction, place) == 0 }
  }

  var size = seconds_size
  for place in 0..6 {
    size = if fraction >> (8 * place) != 0 { seconds_size + 2 + place } else { size }
  }

  size
}

inline fn spell_pair(number: u32) -> u64 {
  claim if number <= 99 {
    every at in 0..8 { byte_of(result, at) == digit_of(number, at) }
  }

  split_pairs(u64(number), 0xf)
}

// Puts the two digits of each number in a word, from that byte on.
inline fn spell_pairs(x: u32, x_at: Int, y: u32, y_at: Int, z: u32, z_at: Int) -> u64 {
  require 0 <= x_at <= y_at - 2, y_at + 2 <= z_at <= 6
  claim if x <= 99 and y <= 99 and z <= 99 {
    every at in 0..8 {
      byte_of(result, at)
        == digit_of(x, at - x_at) + digit_of(y, at - y_at) + digit_of(z, at - z_at)
    }
  }

  pairs = u64(x) <<% (8 * x_at) | u64(y) <<% (8 * y_at) | u64(z) <<% (8 * z_at)
  split_pairs(pairs, u64(0xf) << (8 * x_at) | u64(0xf) << (8 * y_at) | u64(0xf) << (8 * z_at))
}

// One multiplication divides all of a word's numbers by ten. `mask` has the low bits of each.
inline fn split_pairs(pairs: u64, mask: u64) -> u64 {
  tens = ((pairs *% 103) >> 10) & mask
  tens | (pairs -% tens *% 10) <<% 8
}
