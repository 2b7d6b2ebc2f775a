// Writes a date or a timestamp as text, eight bytes at a time and with no branches, so that it can
// run in vectors.

import ./calendar { Date }
import ./date_parsing { date_size, seconds_size }
import ./packed { Packed, first_bytes }
import ./stamp { Stamp }

// Writes YYYY-MM-DD.
pub inline fn spell_date(date: Date) -> Packed {
  a = spell_pairs(date.year / 100, 0, date.year % 100, 2, date.month, 5) | 0x2d30_302d_3030_3030
  Packed { size: date_size, words: [a, spell_pair(date.day) | 0x3030, 0, 0] }
}

// Adds HH:MM:SS, and as many of six places as it takes.
pub inline fn spell_timestamp(stamp: Stamp) -> Packed {
  micros = stamp.nanos / 1000
  a = spell_date(stamp.date).words[0]
  b = spell_pairs(stamp.date.day, 0, stamp.time.hour, 3, stamp.time.minute, 6)
  c = spell_pairs(stamp.time.second, 1, micros / 10_000, 4, micros / 100 % 100, 6)
  d = spell_pair(micros % 100)

  // The digits are still plain numbers, so trailing zeros are zero bytes.
  size = size_with(c >> 32 | d <<% 32)

  // These are "00 00:00", ":00.0000" and "00".
  words = [
    a,
    b | 0x3030_3a30_3020_3030,
    first_bytes(c | 0x3030_3030_2e30_303a, size - 16),
    first_bytes(d | 0x3030, size - 24),
  ]

  Packed { size, words }
}

// The size of a timestamp whose fraction has these digits. AVX2 can't count leading zeros.
inline fn size_with(fraction: u64) -> Size {
  var size = seconds_size
  for place in 0..6 {
    size = if fraction >> (8 * place) != 0 { seconds_size + 2 + place } else { size }
  }

  size
}

inline fn spell_pair(number: u32) -> u64 { split_pairs(u64(number), 0xf) }

// Puts the two digits of each number in a word, from that byte on.
inline fn spell_pairs(x: u32, x_at: Int, y: u32, y_at: Int, z: u32, z_at: Int) -> u64 {
  require 0 <= x_at < y_at < z_at <= 6

  pairs = u64(x) <<% (8 * x_at) | u64(y) <<% (8 * y_at) | u64(z) <<% (8 * z_at)
  split_pairs(pairs, u64(0xf) << (8 * x_at) | u64(0xf) << (8 * y_at) | u64(0xf) << (8 * z_at))
}

// One multiplication divides all of a word's numbers by ten. `mask` has the low bits of each.
inline fn split_pairs(pairs: u64, mask: u64) -> u64 {
  tens = ((pairs *% 103) >> 10) & mask
  tens | (pairs -% tens *% 10) <<% 8
}
