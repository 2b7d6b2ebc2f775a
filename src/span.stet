// Works out which bytes a field takes up over all of an array's records, and whether two fields
// share any.

part proofs/span

// A range of `width` bytes that repeats every `stride` bytes, `count` times.
pub data Span { offset: Size, stride: Size, width: Size, count: Size }
  where 1 <= width <= stride and count >= 1

pub fn Span.start(self, record: Size) -> Int { @offset + record * @stride }

// The size of the smallest buffer that holds the span.
pub fn Span.end(self) -> Int { @start(@count - 1) + @width }

// Whether the span has this record, and the record has any of the bytes in start..end.
spec fn Span.touches(self, record: Int, start: Int, end: Int) -> Bool {
  first = @offset + record * @stride
  0 <= record < @count and first < end and start < first + @width
}

// Whether a byte is in this record.
pub spec fn Span.covers(self, record: Int, at: Int) -> Bool {
  0 <= at - (@offset + record * @stride) < @width
}

// A record's bytes, or none of them if the buffer is too short.
pub spec fn Span.bytes(self, buffer: [u8], record: Int) -> [u8] {
  first = @offset + record * @stride
  if 0 <= first and first + @width <= buffer.size { buffer[first..first + @width] } else { [] }
}

// Whether record i of one span shares a byte with record j of the other.
pub spec fn collide(a: Span, i: Int, b: Span, j: Int) -> Bool {
  a_start = a.offset + i * a.stride
  b_start = b.offset + j * b.stride
  0 <= i < a.count
    and 0 <= j < b.count
    and max(a_start, b_start) < min(a_start + a.width, b_start + b.width)
}

pub spec fn are_apart(a: Span, b: Span) -> Bool {
  every i in 0..a.count {
    every j in 0..b.count { not collide(a, i, b, j) }
  }
}

// Returns a record of each span such that the two share a byte, or none if no two do.
pub fn find_collision(a: Span, b: Span) -> (Size, Size)? {
  claim if result is some((i, j)) { collide(a, i, b, j) } else { are_apart(a, b) }

  if a.end() <= b.offset or b.end() <= a.offset { return none }

  // The two spans line up again after these many records, so if they ever collide, they do so in
  // the first period of one or the other. With equal strides, that's a single record.
  common = a.stride.gcd(b.stride)
  a_period = b.stride / common
  b_period = a.stride / common
  if find_early_collision(a, b, a_period) is some(records) { return records }
  if find_early_collision(b, a, b_period) is some((j, i)) { return (i, j) }

  prove every i in 0..a.count {
    every j in 0..b.count { not collide(a, i, b, j) }
  } by {
    first_periods_decide(a, b, a_period, b_period, i, j)
  }

  none
}

// Like find_collision, but looks only at the records of a that come before `limit`.
fn find_early_collision(a: Span, b: Span, limit: Size) -> (Size, Size)? {
  claim if result is some((i, j)) { collide(a, i, b, j) } else { start_apart(a, b, limit) }

  for i in 0..min(limit, a.count) {
    if b.record_touching(a.start(i), a.start(i) + a.width) is some(j) { return (i, j) }
  }

  none
}

// Returns a record that has any of the bytes in start..end.
fn Span.record_touching(self, start: Int, end: Int) -> Size? {
  claim if result is some(found) { @touches(found, start, end) }
  claim if result is none {
    every other in 0..@count { not @touches(other, start, end) }
  }

  // This is the first record that ends after `start`. If it begins too late, so do the rest.
  gap = start - (@offset + @width)
  record = if gap < 0 { 0 } else { gap / @stride + 1 }
  if record < @count and @start(record) < end { record } else { none }
}

spec fn start_apart(a: Span, b: Span, limit: Int) -> Bool {
  every i in 0..limit {
    every j in 0..b.count { not collide(a, i, b, j) }
  }
}
