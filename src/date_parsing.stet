// Reads a date or a timestamp from text, eight bytes at a time and with no branches, so that it can
// run in vectors.

import ./calendar { Date }
import ./packed { Bytes32, first_bytes }
import ./stamp { Stamp, Time }

// The sizes of "2024-02-29", of that and " 08:05:09", and of those with nine places.
pub const date_size = 10
pub const seconds_size = 19
pub const nanos_size = 29

// Reads a text of `size` bytes, and ignores the rest of the words. The stamp is only right if it
// also returns true, which it does for a date with no whitespace around it and at most nine places.
pub inline fn read_stamp(words: Bytes32, size: Size) -> (Stamp, Bool) {
  // An exclusive or with "0000-00-", "00 00:00", ":00.0000" and "00000" leaves each digit's value,
  // and 0 for each mark. A part that the text doesn't have is all zeros.
  a = words[0] ^ 0x2d30_302d_3030_3030
  b = without_t(first_bytes(words[1] ^ 0x3030_3a30_3020_3030, size - 8))
  c = first_bytes(words[2] ^ 0x3030_3030_2e30_303a, size - 16)
  d = first_bytes(words[3] ^ 0x0000_0030_3030_3030, size - 24)
  strays = strays_in(a, 0x0009_0900_0909_0909)
    | strays_in(b, 0x0909_0009_0900_0909)
    | strays_in(c, 0x0909_0909_0009_0900)
    | strays_in(d, 0x0000_0009_0909_0909)

  date = Date {
    year: 100 * pair_at(a, 0) + pair_at(a, 2),
    month: pair_at(a, 5),
    day: pair_at(b, 0),
  }

  time = Time { hour: pair_at(b, 3), minute: pair_at(b, 6), second: pair_at(c, 1) }
  nanos = four_at(c, 4) *% 100_000 +% four_at(d, 0) * 10 +% u32(u8.wrap(d >> 32))
  is_whole = (size == date_size)
    | ((size >= seconds_size) & (size != seconds_size + 1) & (size <= nanos_size))
  (Stamp.of_parts(date, time, nanos), is_whole & (strays == 0) & date.is_real() & time.is_real())
}

// Makes a T after the day count as a space.
inline fn without_t(word: u64) -> u64 {
  mark = u64('T' ^ ' ') << 16
  if word & 0xff_0000 == mark { word ^ mark } else { word }
}

// Returns 0 if no byte is above its own limit.
inline fn strays_in(word: u64, limits: u64) -> u64 {
  (word | (word +% (0x7f7f_7f7f_7f7f_7f7f -% limits))) & 0x8080_8080_8080_8080
}

// The number that two digits make. All of a word's pairs share one multiplication.
inline fn pair_at(digits: u64, at: Int) -> u32 {
  require 0 <= at <= 6

  u32(u8.wrap((digits *% 10 +% (digits >> 8)) >> (8 * at)))
}

inline fn four_at(digits: u64, at: Int) -> u32 {
  require 0 <= at <= 4

  100 * pair_at(digits, at) + pair_at(digits, at + 2)
}
