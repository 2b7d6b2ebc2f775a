// Runs a calculation on a chunk's cells eight at a time, in the processor's vectors.

import ./batch { Lane, page_size }

const group_size = 8

// The lanes from `first` up to `end`.
pub data Lanes { first: Lane, end: Size } where first < end <= page_size

pub spec fn Lanes.has(self, lane: Int) -> Bool { @first <= lane < @end }

// Has a bit set for each of the lanes.
pub inline fn Lanes.mask(self) -> u64 {
  claim every lane in 0..page_size { has_bit(result, lane) == @has(lane) }

  (u64.max_value() >> (page_size - @end)) & (u64.max_value() <<% @first)
}

// A number for each lane.
pub type Words = [u64; page_size]

const lane_bits: List<u64> = List.filled_by(page_size, lane => u64(1) << lane)

// In a vector, a table takes fewer instructions than a shift.
pub inline fn has_lane(mask: u64, lane: Lane) -> Bool {
  claim result == has_bit(mask, lane)

  mask & lane_bits[lane] != 0
}

// Stores the n words that `compute` returns for each lane, and returns a mask of the lanes that it
// wasn't sure of. It's also called for the lanes that fill up a vector, so it must accept any cell.
pub inline fn map_lanes<n>(
  lanes: Lanes,
  edit results: [Words],
  compute: fn(Lane) -> ([u64; n], Bool),
) -> u64 {
  require n <= results.size
  claim every lane in 0..page_size { lanes.has(lane) or not has_bit(result, lane) }
  claim every lane in lanes.first..lanes.end {
    has_bit(result, lane) != compute(lane).1
      and every index in 0..n { results[index][lane] == compute(lane).0[index] }
  }

  var doubts = u64(0)
  for group in lanes.first / group_size..lanes.end.ceil_div(group_size) {
    invariant every lane in 0..page_size {
      has_bit(doubts, lane)
        == (lanes.first / group_size * group_size <= lane < group * group_size
          and not compute(lane).1)
    }

    invariant every lane in lanes.first..group * group_size {
      every index in 0..n { results[index][lane] == compute(lane).0[index] }
    }

    first = group * group_size
    (rows, flags) = compute_group<n>(first, compute)
    store_group<n>(edit results, first, rows)
    doubts = with_flags(doubts, first, flags)
  }

  doubts & lanes.mask()
}

type Group = [u64; group_size]

// Returns the words, and a flag for each lane that's in doubt.
inline fn compute_group<n>(
  first: Lane,
  compute: fn(Lane) -> ([u64; n], Bool),
) -> ([Group; n], Group) {
  require first + group_size <= page_size
  claim every lane in first..first + group_size {
    (result.1[lane - first] == 0) == compute(lane).1
      and every index in 0..n { result.0[index][lane - first] == compute(lane).0[index] }
  }

  var rows = [[u64(0); group_size]; n], flags = [u64(0); group_size]
  for k in 0..group_size {
    // The lanes so far have their words, and a flag if they're in doubt.
    invariant every lane in first..first + k {
      (flags[lane - first] == 0) == compute(lane).1
        and every index in 0..n { rows[index][lane - first] == compute(lane).0[index] }
    }

    (words, is_sure) = compute(first + k)
    for index in 0..n { rows[index][k] = words[index] }
    flags[k] = if is_sure { 0 } else { u64.max_value() }
  }

  (rows, flags)
}

inline fn store_group<n>(edit results: [Words], first: Lane, rows: [Group; n]) {
  require n <= results.size, first + group_size <= page_size
  claim every index in 0..n {
    every lane in 0..first + group_size {
      results[index][lane]
        == if lane < first { (old results)[index][lane] } else { rows[index][lane - first] }
    }
  }

  for index in 0..n {
    for k in 0..group_size { results[index][first + k] = rows[index][k] }
  }
}

// Sets the bits of a group's lanes that are flagged.
inline fn with_flags(mask: u64, first: Lane, flags: Group) -> u64 {
  claim every lane in 0..page_size {
    has_bit(result, lane)
      == (has_bit(mask, lane) or (first <= lane < first + group_size and flags[lane - first] != 0))
  }

  var bits = u8(0)
  for k in 0..group_size {
    bits |= if flags[k] != 0 { u8(1) << k } else { 0 }
  }

  mask | u64(bits) << first
}

// Returns the greatest value. The lanes that fill up a vector count too.
pub inline fn max_of_lanes(lanes: Lanes, value_of: fn(Lane) -> u64) -> u64 {
  claim every lane in lanes.first..lanes.end { value_of(lane) <= result }

  var row = [u64(0); group_size], greatest = u64(0)
  for group in lanes.first / group_size..lanes.end.ceil_div(group_size) {
    for k in 0..group_size { row[k] = max(row[k], value_of(group * group_size + k)) }
  }

  for k in 0..group_size { greatest = max(greatest, row[k]) }
  greatest
}

// Removes the first of a mask's lanes, and returns it.
pub inline fn pop_lane(edit mask: u64) -> Lane {
  require mask != 0
  claim has_bit(old mask, result)
  claim every lane in 0..page_size {
    has_bit(mask, lane) == (has_bit(old mask, lane) and lane != result)
  }

  first = mask.trailing_zeros()
  mask &= mask - 1
  first
}
