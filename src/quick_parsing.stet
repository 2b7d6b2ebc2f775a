// Reads plain numerals eight bytes at a time, with no branches, so that it can run in vectors. A
// plain numeral is digits, perhaps with a minus sign before them and a point among them.

import ./arena { Handle, short_size_of, start_of }
import ./batch { Lane, page_size }
import ./lanes { Lanes, Words, map_lanes, max_of_lanes }
import ./numbers { Limits }
import ./quick { max_units, nearest, trusted }

// Multiplying a byte by this puts it in all eight places of a word.
const each_byte: u64 = 0x0101_0101_0101_0101

// These are what's left of a character once '0' has been taken out with an exclusive or.
const minus: u64 = 0x1d
const point: u64 = 0x1e

const small_powers = [1e0, 1e1, 1e2, 1e3, 1e4, 1e5, 1e6, 1e7]
const small_factors = [1, 10, 100, 1000, 10_000, 100_000, 1_000_000, 10_000_000]

// The most that each of those can multiply, of the numbers that a reading has exactly.
const most_digits = small_factors.map(factor => min(Int.max_value() / factor, max_units))

// The number `digits` / 10^places. Beyond 2^53, `digits` has been rounded.
pub data Reading { digits: F64, places: Int }

// A reading for each lane, apart from those in `doubts`, whose text isn't a plain numeral.
pub type Readings { rows: [Words; 2], pub readonly doubts: u64 }

pub inline fn Readings.new() -> Readings { Readings { rows: [[0; page_size]; 2], doubts: 0 } }

pub inline fn Readings.at(self, lane: Lane) -> Reading {
  Reading { digits: F64.from_bits(@rows[0][lane]), places: Int.wrap(@rows[1][lane]) }
}

// Reads only as many words of each numeral as the longest has, and leaves any of over 24 bytes in
// doubt. To save work, it only looks for a point in the last `point_words` of them.
pub inline fn Readings.fill(
  edit self,
  lanes: Lanes,
  handles: Words,
  bytes: [u8],
  point_words: Int,
) {
  longest = max_of_lanes(lanes, lane => u64(short_size_of(handles[lane])))
  if longest <= 8 {
    @fill_from<1>(lanes, handles, bytes, point_words)
  } else if longest <= 16 {
    @fill_from<2>(lanes, handles, bytes, point_words)
  } else {
    @fill_from<3>(lanes, handles, bytes, point_words)
  }
}

inline fn Readings.fill_from<n>(
  edit self,
  lanes: Lanes,
  handles: Words,
  bytes: [u8],
  point_words: Int,
) {
  var words = [[u64(0); page_size]; n]
  for lane in lanes.first..lanes.end {
    end = start_of(handles[lane]) + short_size_of(handles[lane])
    for index in 0..n { words[index][lane] = bytes.load_le64(end - 8 * (index + 1)) }
  }

  @doubts = map_lanes<2>(lanes, edit @rows, lane => {
    (reading, is_plain) = read_numeral<n>(handles[lane], point_words, index => words[index][lane])
    ([reading.digits.bits(), u64(reading.places)], is_plain)
  })
}

// What's been seen in a numeral's words so far. Each of the last four is 0 if there are none.
// They're words and not counts, because the compiler gives small numbers narrow lanes, and mixing
// widths is slow.
data Scan {
  digits: F64 = 0.0,
  places: u64 = 0,
  signs: u64 = 0,
  points: u64 = 0,
  figures: u64 = 0,
  flaws: u64 = 0,
}

// Reads a numeral of up to n words, and says whether it's plain. `word_at(0)` has its last eight
// bytes, `word_at(1)` the eight before those, and so on.
inline fn read_numeral<n>(
  handle: Handle,
  point_words: Int,
  word_at: fn(Size) -> u64,
) -> (Reading, Bool) {
  require 1 <= n <= 3
  claim if result.1 { short_size_of(handle) <= 8 * n }

  var scan = Scan {}
  for index in reverse 0..n {
    scan.add<n>(handle, index, word_at(index), index < point_words)
  }

  digits = if scan.signs != 0 { -scan.digits } else { scan.digits }
  is_plain = (scan.flaws == 0) & (scan.figures != 0) & (not exceeds(handle, n))
  (Reading { digits, places: Int(scan.places) }, is_plain)
}

// Whether a value is longer than so many words.
inline fn exceeds(handle: Handle, words: Int) -> Bool {
  claim result == (short_size_of(handle) > 8 * words)

  handle <<% 48 > u64(8 * words) << 48
}

inline fn Scan.add<n>(edit self, handle: Handle, index: Int, bytes: u64, allows_point: Bool) {
  word = bytes ^ ('0' * each_byte)

  // These are masks of whole bytes: the numeral's first, its sign, and all those after the sign.
  began_earlier = index + 1 < n and exceeds(handle, index + 1)
  first_anywhere = (u64(0xff) << 56) >> Int(((handle -% 1) <<% 3) & 63)
  first = if exceeds(handle, index) and not began_earlier { first_anywhere } else { 0 }
  sign = if (word ^ (minus * each_byte)) & first == 0 { first } else { 0 }
  body = if began_earlier { u64.max_value() } else { (first | (u64(0) -% first)) ^ sign }

  // A point has bit 4, and no digit does.
  marker = if allows_point { ((word & body) >> 4) & each_byte } else { 0 }
  (digits, strays) = remove_point(word & body, marker)
  value = combine_digits(digits)
  @digits = if index + 1 == n {
    value
  } else {
    @digits * (if marker != 0 { 1e7 } else { 1e8 }) + value
  }

  @places |= (marker *% (0x0706_0504_0302_0100 + u64(8 * index) * each_byte)) >> 56

  // A second point is a flaw. With a plain `|=`, the compiler would vectorize across words, and not
  // lanes.
  @flaws = strays | if marker != 0 { @flaws | @points } else { @flaws }
  @signs |= sign
  @points |= marker

  // A plain numeral has a digit in its last word, so the others needn't count.
  @figures = (body & each_byte) ^ marker
}

// Takes a reading that has no point.
pub inline fn Reading.to_integer(self, limits: Limits) -> (u64, Bool) {
  claim if result.1 {
    Int.wrap(result.0) == nearest(@digits) and limits.low <= nearest(@digits) <= limits.high
  }

  (u64.wrap(nearest(@digits)), trusted(limits).has(nearest(@digits)))
}

// Returns the bits of an int64 that counts units of 10^-scale.
pub inline fn Reading.to_units(self, scale: Int) -> (u64, Bool) {
  claim if result.1 {
    scale >= @places and Int.wrap(result.0) == nearest(@digits) * 10.power(scale - @places)
  }

  zeros = scale - @places
  digits = nearest(@digits)
  most = most_digits[zeros & 7]
  (
    u64.wrap(digits *% small_factors[zeros & 7]),
    (digits >= -most) & (digits <= most) & (zeros & 7 == zeros),
  )
}

// Returns the number to within a few units in the last place, and whether that's the nearest F64.
pub inline fn Reading.estimate(self) -> (F64, Bool) {
  large_power = if @places >= 16 { 1e16 } else if @places >= 8 { 1e8 } else { 1.0 }
  power = large_power * small_powers[@places & 7]
  (@digits / power, (@digits.abs() < F64(1 << 53)) & (power <= 1e22))
}

// Moves the digits before a point up into its place, which `marker` has a 1 in. The second result
// is 0 only if that's the one point, and every other byte is a digit.
inline fn remove_point(word: u64, marker: u64) -> (u64, u64) {
  marked = (marker <<% 8) -% marker
  digits = word ^ (marked & (point * each_byte))
  before = if marker != 0 { marker -% 1 } else { 0 }
  above_nine = (digits | (digits +% 0x76 * each_byte)) & (0x80 * each_byte)
  strays = above_nine | (digits & marked) | (marker & before)
  (((digits & before) <<% 8) | (digits & ~before), strays)
}

// Joins eight digits into pairs, then fours, and then one number. The lowest byte counts most.
inline fn combine_digits(digits: u64) -> F64 {
  pairs = ((digits *% 0x0a01) >> 8) & 0x00ff_00ff_00ff_00ff
  first = (((pairs & 0xffff_ffff) * 0x64_0001) >> 16) & 0xffff
  second = (((pairs >> 32) * 0x64_0001) >> 16) & 0xffff
  F64(Int(first * 10_000 + second))
}
