// Looks for zero bytes in a block's texts, whole vectors at a time, so that few branches depend on
// a text's size. It reads on past a text's end, but by no more than the arena's margin.

import masks { bitmask_x32, bitmask_x64 }
import ./arena { Handle, margin, short_size_of, start_of }
import ./lanes { Lanes, Words, max_of_lanes }

// Whether any of the lanes' texts has a zero among its first `limit` bytes.
pub inline fn has_zero_byte(lanes: Lanes, handles: Words, bytes: [u8], limit: Int) -> Bool {
  claim result
    == any lane in lanes.first..lanes.end { has_zero_within(handles[lane], bytes, limit) }

  // A wide field often has only short texts.
  size = if limit <= 32 {
    limit
  } else {
    min(limit, Int(max_of_lanes(lanes, lane => u64(short_size_of(handles[lane])))))
  }

  own = handles[lanes.first..lanes.end]
  if size <= 32 {
    return own.any(handle => search_once<32>(handle, bytes, size))
  }

  if size <= 64 {
    return own.any(handle => search_once<64>(handle, bytes, size))
  }

  if size <= 128 {
    return own.any(handle => search_once<128>(handle, bytes, size))
  }

  own.any(handle => search_in_steps(handle, bytes, size))
}

spec fn has_zero_within(handle: Handle, bytes: [u8], limit: Int) -> Bool {
  any at in start_of(handle)..start_of(handle) + min(short_size_of(handle), limit) {
    bytes.get(at) == 0
  }
}

inline fn search_once<n>(handle: Handle, bytes: [u8], limit: Int) -> Bool {
  require limit <= n
  claim result == has_zero_within(handle, bytes, limit)

  start = start_of(handle)
  first_zero<n>(bytes[start..start + n]) < min(short_size_of(handle), limit)
}

inline fn search_in_steps(handle: Handle, bytes: [u8], limit: Int) -> Bool {
  claim result == has_zero_within(handle, bytes, limit)

  var start = start_of(handle)
  end = start + min(short_size_of(handle), limit)
  while start < end {
    if first_zero<margin>(bytes[start..start + margin]) < min(end - start, margin) { return true }
    start += margin
  }

  false
}

// Returns n or more if there's none.
inline fn first_zero<n>(bytes: [u8]) -> Int {
  require bytes.size == n
  claim is_first_zero(bytes, result)

  if n == 32 {
    return u64(bitmask_x32(at => bytes[at] == 0)).trailing_zeros()
  }

  var first = 0
  for word in reverse 0..n / 64 {
    invariant is_first_zero(bytes[64 * word..], first)

    zeros = bitmask_x64(at => bytes[64 * word + at] == 0)
    first = zeros.trailing_zeros() + if zeros == 0 { first } else { 0 }
  }

  first
}

spec fn is_first_zero(bytes: [u8], first: Int) -> Bool {
  first >= 0
    and (first >= bytes.size or bytes[first] == 0)
    and every at in 0..min(first, bytes.size) { bytes[at] != 0 }
}
