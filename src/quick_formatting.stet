// Writes decimals of up to eight digits as text, with no branches, so that it can run in vectors.

// One of the eight digits has to come before the point.
pub type ShortScale = Int where 0 <= it <= 7

// A numeral's bytes in two little-endian words, padded with zeros.
pub data Spelling { size: Int, head: u64, tail: u64 }

// The spelling is only right if it also returns true.
pub inline fn spell_decimal(units: Int, scale: ShortScale) -> (Spelling, Bool) {
  magnitude = if units < 0 { u64(0) -% u64.wrap(units) } else { u64.wrap(units) }
  digits = split_digits(magnitude & 0x7ff_ffff)

  // Leading zeros are dropped, apart from the last one before the point.
  zeros = ((digits | u64(1) << (8 * (7 - scale))).trailing_zeros() / 8) & 7
  unsigned = insert_point(digits | 0x3030_3030_3030_3030, scale).drop_first(zeros)
  (unsigned.with_sign(units < 0), magnitude < 100_000_000)
}

// Puts each of a number's eight digits in a byte, with the one that counts most in the lowest. Each
// multiplication and shift divides several parts of the word at once.
inline fn split_digits(number: u64) -> u64 {
  high = (number *% 109_951_163) >> 40
  fours = high | (number -% high * 10_000) <<% 32
  hundreds = ((fours *% 10_486) >> 20) & 0x0000_007f_0000_007f
  pairs = hundreds | (fours -% hundreds * 100) <<% 16
  tens = ((pairs *% 103) >> 10) & 0x000f_000f_000f_000f
  tens | (pairs -% tens * 10) <<% 8
}

inline fn insert_point(digits: u64, scale: ShortScale) -> Spelling {
  whole = u64.max_value() >> (8 * scale)
  point = (whole +% 1) *% '.'
  Spelling {
    size: 8 + min(scale, 1),
    head: (digits & whole) | point | ((digits & ~whole) <<% 8),
    tail: (digits & ~whole) >> 56,
  }
}

inline fn Spelling.drop_first(self, count: Int) -> Spelling {
  require 0 <= count <= 7

  Spelling {
    size: @size - count,
    head: (@head >> (8 * count)) | ((@tail <<% 8) <<% (56 - 8 * count)),
    tail: @tail >> (8 * count),
  }
}

inline fn Spelling.with_sign(self, is_negative: Bool) -> Spelling {
  Spelling {
    size: @size + Int(is_negative),
    head: if is_negative { (@head <<% 8) | '-' } else { @head },
    tail: if is_negative { (@tail <<% 8) | (@head >> 56) } else { @tail },
  }
}
