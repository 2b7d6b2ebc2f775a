// Reads a date or a timestamp from text, eight bytes at a time and with no branches, so that it can
// run in vectors.

part proofs/date_parsing

import ./calendar { Date }
import ./packed { Bytes32, byte_of, bytes_in, first_bytes, pack }
import ./specs/moments { belongs_at, digit_at, is_date_text, nanos_in_second, parts_in_text }
import ./stamp { Stamp, Time, parts_of }

// The sizes of "2024-02-29", of that and " 08:05:09", and of those with nine places.
pub const date_size = 10
pub const seconds_size = 19
pub const nanos_size = 29

const longest_form = "0000-00-00 00:00:00.000000000"

// An exclusive or with these leaves each digit's value, and 0 for each mark.
pub const template: Bytes32 = pack(longest_form).words

// The most that's then left of each byte of a date.
const limits: Bytes32 =
  pack(longest_form.bytes.map(byte => if byte == '0' { u8(9) } else { 0 })).words

// Reads a text of `size` bytes, and ignores the rest of the words. The stamp is only right if it
// also returns true, which it does for a date with no whitespace around it and at most nine places.
pub inline fn read_stamp(words: Bytes32, size: Size) -> (Stamp, Bool) {
  spec text = bytes_in(words, size)

  claim result.1 == (size <= nanos_size and is_date_text(text))
  claim if result.1 {
    result.0.is_sound() and result.0.parts() == parts_in_text(text)
  }

  (a, b, c, d) = (
    values_in(words, 0, size),
    values_in(words, 1, size),
    values_in(words, 2, size),
    values_in(words, 3, size),
  )
  strays = strays_in(a, limits[0])
    | strays_in(b, limits[1])
    | strays_in(c, limits[2])
    | strays_in(d, limits[3])
  proof if date_size <= size <= nanos_size { reads_form(text, [a, b, c, d]) }
  prove (strays == 0) == are_within_limits([a, b, c, d])

  (date, time, nanos) = read_parts([a, b, c, d], proof_only(text))
  is_whole = (size == date_size)
    | ((size >= seconds_size) & (size != seconds_size + 1) & (size <= nanos_size))
  (Stamp.of_parts(date, time, nanos), is_whole & (strays == 0) & date.is_real() & time.is_real())
}

// Reads the digits that are left once the template has been taken out of the text.
inline fn read_parts(values: Bytes32, text: ProofOnly<List<u8>>) -> (Date, Time, u32) {
  claim if has_digits_of(values, text) {
    parts_of(result.0, result.1, result.2) == parts_in_text(text) and result.2 < nanos_in_second
  }

  [a, b, c, d] = values
  date = Date {
    year: 100 * pair_at(a, 0) + pair_at(a, 2),
    month: pair_at(a, 5),
    day: pair_at(b, 0),
  }

  time = Time { hour: pair_at(b, 3), minute: pair_at(b, 6), second: pair_at(c, 1) }
  nanos = four_at(c, 4) *% 100_000 +% four_at(d, 0) * 10 +% u32(u8.wrap(d >> 32))
  (date, time, nanos)
}

// Takes the template out of one of a text's words. A part that the text doesn't have is all zeros.
inline fn values_in(words: Bytes32, index: Int, size: Size) -> u64 {
  require 0 <= index < 4
  claim every at in 8 * index..8 * index + 8 {
    byte_of(result, at)
      == if at < max(size, 8) { value_of(at, byte_of(words[index], at)) } else { 0 }
  }

  word = words[index] ^ template[index]
  if index == 0 { return word }

  // A T after the day counts as a space.
  mark = u64('T' ^ ' ') << 16
  first_bytes(
    if index == 1 and word & 0xff_0000 == mark { word ^ mark } else { word },
    size - 8 * index,
  )
}

// Returns 0 if no byte is above the same byte of `most`.
inline fn strays_in(word: u64, most: u64) -> u64 {
  claim if most & 0x8080_8080_8080_8080 == 0 {
    (result == 0) == every at in 0..8 { byte_of(word, at) <= byte_of(most, at) }
  }

  (word | (word +% (0x7f7f_7f7f_7f7f_7f7f -% most))) & 0x8080_8080_8080_8080
}

// The number that two digits make. All of a word's pairs share one multiplication.
inline fn pair_at(digits: u64, at: Int) -> u32 {
  require 0 <= at <= 6
  claim if every index in 0..8 { byte_of(digits, index) <= 9 } {
    result == 10 * byte_of(digits, at) + byte_of(digits, at + 1)
  }

  u32(u8.wrap((digits *% 10 +% (digits >> 8)) >> (8 * at)))
}

inline fn four_at(digits: u64, at: Int) -> u32 {
  require 0 <= at <= 4

  100 * pair_at(digits, at) + pair_at(digits, at + 2)
}
