// Reads plain numerals eight bytes at a time, with no branches, so that it can run in vectors. A
// plain numeral is digits, perhaps with a minus sign before them and a point among them.

import ./quick { Units }

// Multiplying a byte by this puts it in all eight places of a word.
const each_byte: u64 = 0x0101_0101_0101_0101

// These are what's left of a character once '0' has been taken out with an exclusive or.
const minus: u64 = 0x1d
const point: u64 = 0x1e

const small_powers: [u32; 8] = [1, 10, 100, 1000, 10_000, 100_000, 1_000_000, 10_000_000]

// The number is `digits` / 10^places, unless it isn't plain. Beyond 2^53, `digits` has been
// rounded.
pub data Reading { digits: F64, places: Int, is_plain: Bool }

// Reads a numeral of `size` bytes. `word_at(0)` has its last eight, `word_at(1)` the eight before
// those, and so on. Whatever comes before its first byte is ignored.
pub inline fn read_numeral<n>(size: Size, word_at: fn(Size) -> u64) -> Reading {
  var digits = 0.0, places = 0, signs = 0, points = 0, flaws = u64(0)
  for index in reverse 0..n {
    (unsigned, is_negative) = trim_word(word_at(index) ^ ('0' * each_byte), 8 * (index + 1) - size)
    (plain, marker, strays) = remove_point(unsigned)
    value = F64(Int(combine_digits(plain)))
    digits = if index == n - 1 {
      value
    } else {
      digits * (if marker != 0 { 1e7 } else { 1e8 }) + value
    }

    places = if marker != 0 { 8 * index + marker.leading_zeros() / 8 } else { places }
    signs += Int(is_negative)
    points += Int(marker != 0)
    flaws |= strays
  }

  Reading {
    digits: if signs != 0 { -digits } else { digits },
    places,
    is_plain: (flaws == 0) & (points <= 1) & (size > signs + points) & (size <= 8 * n),
  }
}

pub inline fn Reading.to_units(self, scale: Int, units: Units) -> (u64, Bool) {
  zeros = scale - @places
  (bits, fits) = units.fit(@digits * F64(Int(small_powers[zeros & 7])))
  (bits, fits & (zeros & 7 == zeros))
}

// Returns the number to within a few units in the last place, and whether that's the nearest F64.
pub inline fn Reading.estimate(self) -> (F64, Bool) {
  large_power = if @places >= 16 { 1e16 } else if @places >= 8 { 1e8 } else { 1.0 }
  power = large_power * F64(Int(small_powers[@places & 7]))
  (@digits / power, (@digits.abs() < F64(1 << 53)) & (@places <= 22))
}

// Zeroes the first `excess` bytes, and a minus sign that directly follows them. Returns whether
// there was one. If `excess` is negative, the numeral began in an earlier word.
inline fn trim_word(word: u64, excess: Int) -> (u64, Bool) {
  shift = (8 * max(excess, 0)) & 63
  rest = if excess < 8 { word >> shift } else { 0 }
  is_negative = (excess >= 0) & (rest & 0xff == minus)
  ((if is_negative { rest ^ minus } else { rest }) <<% shift, is_negative)
}

// Moves the digits before a point up into its place. Also returns a word with a 1 where the point
// was, and one that's 0 only if every other byte is a digit.
inline fn remove_point(word: u64) -> (u64, u64, u64) {
  // A point has bit 4, and no digit does.
  marker = (word >> 4) & each_byte
  marked = (marker <<% 8) -% marker
  digits = word ^ (marked & (point * each_byte))
  before = if marker != 0 { marker -% 1 } else { 0 }
  above_nine = (digits | (digits +% 0x76 * each_byte)) & (0x80 * each_byte)
  (
    ((digits & before) <<% 8) | (digits & ~before),
    marker,
    above_nine | (digits & marked) | (marker & before),
  )
}

// Joins eight digits into pairs, then fours, and then one number. The lowest byte counts most.
inline fn combine_digits(digits: u64) -> u64 {
  pairs = ((digits <<% 3) +% (digits <<% 1) +% (digits >> 8)) & 0x00ff_00ff_00ff_00ff
  first = (((pairs & 0xffff_ffff) * 0x64_0001) >> 16) & 0xffff
  second = (((pairs >> 32) * 0x64_0001) >> 16) & 0xffff
  first * 10_000 + second
}
