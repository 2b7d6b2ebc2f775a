// Runs a calculation on a chunk's cells eight at a time, in the processor's vectors.

import ./batch { Lane, page_size }

const group_size = 8

// The lanes from `first` up to `end`.
pub data Lanes { first: Lane, end: Size } where first < end <= page_size

// Has a bit set for each of the lanes.
pub inline fn Lanes.mask(self) -> u64 {
  (u64.max_value() >> (page_size - @end)) & (u64.max_value() <<% @first)
}

// A number for each lane.
pub type Words = [u64; page_size]

const lane_bits: List<u64> = List.filled_by(page_size, lane => u64(1) << lane)

// In a vector, a table takes fewer instructions than a shift.
pub inline fn has_lane(mask: u64, lane: Lane) -> Bool { mask & lane_bits[lane] != 0 }

// Stores the n words that `compute` returns for each lane, and returns a mask of the lanes that it
// wasn't sure of. It's also called for the lanes that fill up a vector, so it must accept any cell.
pub inline fn map_lanes<n>(
  lanes: Lanes,
  edit results: [Words],
  compute: fn(Lane) -> ([u64; n], Bool),
) -> u64 {
  require n <= results.size

  var doubts = u64(0)
  for group in lanes.first / group_size..lanes.end.ceil_div(group_size) {
    first = group * group_size
    var rows = [[u64(0); group_size]; n], flags = [u64(0); group_size]
    for k in 0..group_size {
      (words, is_sure) = compute(first + k)
      for index in 0..n { rows[index][k] = words[index] }
      flags[k] = if is_sure { 0 } else { u64.max_value() }
    }

    for index in 0..n {
      for k in 0..group_size { results[index][first + k] = rows[index][k] }
    }

    var bits = u8(0)
    for k in 0..group_size {
      bits |= if flags[k] != 0 { u8(1) << k } else { 0 }
    }

    doubts |= u64(bits) << first
  }

  doubts & lanes.mask()
}

// Returns the greatest value. The lanes that fill up a vector count too.
pub inline fn max_of_lanes(lanes: Lanes, value_of: fn(Lane) -> u64) -> u64 {
  var row = [u64(0); group_size], greatest = u64(0)
  for group in lanes.first / group_size..lanes.end.ceil_div(group_size) {
    for k in 0..group_size { row[k] = max(row[k], value_of(group * group_size + k)) }
  }

  for k in 0..group_size { greatest = max(greatest, row[k]) }
  greatest
}

// Visits the lanes whose bits are set, in order.
pub inline fn each_lane(mask: u64, visit: fn(Lane)) {
  var rest = mask
  while rest != 0 {
    visit(rest.trailing_zeros())
    rest &= rest - 1
  }
}
