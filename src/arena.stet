// Keeps all of a batch's text and bytes end to end in one list.

part proofs/arena

// There are this many spare bytes before the first value and after the last, so that a conversion
// can read whole words and vectors around a value, and mask off what isn't part of it.
pub const margin = 192

// Says where a value is. The low 16 bits are its size, and the rest are its offset from the first
// margin. A value of `long_size` or more has its real size in the 8 bytes before it. 0 is empty.
pub type Handle = u64

pub const long_size = 0xffff

pub inline fn start_of(handle: Handle) -> Size { margin + Int(handle >> 16) }

// The size of a value, or `long_size` if that's less.
pub inline fn short_size_of(handle: Handle) -> Size { Int(handle & long_size) }

// The list is lengthened this much at a time, so that most values needn't change its size.
const growth = 4096

pub type Arena { pub readonly bytes: List<u8>, pub readonly used: Size }

pub spec fn Arena.has_margins(self) -> Bool { @used + 2 * margin <= @bytes.size }

// Whether a handle is for bytes that have been added.
pub spec fn Arena.has(self, handle: Handle) -> Bool {
  @has_margins() and start_of(handle) + @size_of(handle) <= margin + @used
}

pub spec fn Arena.size_of(self, handle: Handle) -> Int {
  if short_size_of(handle) < long_size { return short_size_of(handle) }
  if start_of(handle) > @bytes.size { 0 } else { @bytes.load_le64(start_of(handle) - 8) }
}

pub spec fn Arena.value(self, handle: Handle) -> [u8] {
  if @has(handle) {
    @bytes[start_of(handle)..start_of(handle) + @size_of(handle)]
  } else {
    []
  }
}

// Whether values have only been added since then.
pub spec fn Arena.extends(self, before: Arena) -> Bool {
  @has_margins()
    and before.has_margins()
    and @used >= before.used
    and every at in 0..margin + before.used { @bytes[at] == before.bytes[at] }
}

pub fn Arena.new() -> Arena { Arena { bytes: List.filled(2 * margin, u8(0)), used: 0 } }

internal fn Arena.add(edit self, value: [u8]) -> Handle {
  proved require @has_margins()
  claim @extends(old self) and @has(result) and @value(result) == value

  if value.size >= long_size { @append(u64(value.size).le_bytes()) }
  offset = @used
  @append(value)
  u64(offset) << 16 | u64(min(value.size, long_size))
}

// Adds several values, if `fill` finds room for them all. It's given the space between the margins
// and how much of that is used, calls `try_write` for each value, and returns how much is used
// then.
pub inline fn Arena.try_fill(edit self, fill: fn(edit [u8], Size) -> Size?) -> Bool {
  // A batch outgrows the processor's nearer caches, so this asks for where later rows will go.
  for line in 0..4 { @bytes.prefetch(@used + 1024 + 64 * line) }
  @used = fill(edit @bytes[margin..@bytes.size - margin], @used) else return false
  true
}

// Returns none if the value is long, or there's no room for it.
pub inline fn try_write(
  edit space: [u8],
  edit used: Size,
  value: [u8],
  copier: fn(edit [u8], [u8]),
) -> Handle? {
  claim if result is some(handle) {
    is_written(handle, value, space[..used]) and used >= old used
  }

  claim every at in 0..min(old used, space.size) { space[at] == (old space)[at] }

  offset = used
  if offset + value.size > space.size or value.size >= long_size { return none }
  used += value.size
  copier(edit space[offset..used], value)
  u64(offset) << 16 | u64(value.size)
}

// Whether a handle is for this short value, in the used part of the space between the margins.
pub spec fn is_written(handle: Handle, value: [u8], space: [u8]) -> Bool {
  offset = start_of(handle) - margin
  short_size_of(handle) == value.size
    and value.size < long_size
    and offset + value.size <= space.size
    and space[offset..offset + value.size] == value
}

pub fn Arena.get(self, handle: Handle) -> [u8] {
  claim if @has(handle) { result == @value(handle) }

  start = start_of(handle)
  size = short_size_of(handle)
  @bytes[start..][..if size < long_size { size } else { Int(@bytes.load_le64(start - 8)) }]
}

pub spec fn Arena.has_values_of(self, before: Arena) -> Bool {
  @used == before.used
    and @bytes.size == before.bytes.size
    and every at in 0..min(margin + @used, @bytes.size) { @bytes[at] == before.bytes[at] }
}

pub fn Arena.clear(edit self) { @used = 0 }

fn Arena.append(edit self, value: [u8]) {
  proved require @has_margins()
  claim @extends(old self) and @used == old @used + value.size
  claim @bytes[margin + old @used..margin + @used] == value

  start = margin + @used
  @used += value.size
  if @used + 2 * margin <= @bytes.size { return @bytes[start..][..value.size].copy_from(value) }
  @bytes.truncate(start)
  @bytes.extend(value)
  @bytes.grow_by(margin + min(@used, growth), 0)
}
