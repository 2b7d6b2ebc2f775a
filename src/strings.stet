// Puts text and bytes into fields of a fixed size.

// Returns how many bytes of a value to keep, if there's only room for so many. Text is cut between
// characters, so that what's kept is still UTF-8.
pub inline fn fitting_size(value: [u8], room: Size, is_text: Bool) -> Size {
  claim result <= min(value.size, room)
  claim if value.size <= room { result == value.size } else { result >= room - 3 }

  if value.size <= room { return value.size }
  if is_text { value[..room].trim_partial_char().size } else { room }
}

// Fills a field with a value, followed by zeros.
pub inline fn store_padded(edit field: [u8], value: [u8]) {
  field[..value.size].copy_from(value)
  field[value.size..].fill(0)
}

// Beyond this width, reading a whole field's worth of bytes costs more than store_padded does.
const max_masked = 192

// Any run of ones and then zeros that a field needs is a slice of this.
const masks: List<u8> = List.filled(max_masked, u8(0xff)) + List.filled(max_masked, u8(0))

// Fills a field with the first `size` bytes of `source`, followed by zeros. If it can, it copies
// the field's whole width and masks the excess, so that no branch depends on the size.
pub inline fn store_prefix(edit field: [u8], source: [u8], size: Size) {
  require size <= field.size, size <= source.size
  tested claim field == source[..size] + List.filled(field.size - size, u8(0))

  width = field.size
  if width < 8 or width > max_masked or width > source.size {
    return store_padded(edit field, source[..size])
  }

  mask = masks[max_masked - size..][..width]
  if width >= 32 {
    copy_masked<32>(edit field, source[..width], mask)
  } else {
    copy_masked<8>(edit field, source[..width], mask)
  }
}

// Goes n bytes at a time. The last chunk overlaps the one before it, so as to end with the field.
inline fn copy_masked<n>(edit field: [u8], source: [u8], mask: [u8]) {
  require n <= field.size, source.size == field.size, mask.size == field.size

  last = field.size - n
  for start in 0..last by n { copy_chunk<n>(edit field, source, mask, start) }
  copy_chunk<n>(edit field, source, mask, last)
}

inline fn copy_chunk<n>(edit field: [u8], source: [u8], mask: [u8], start: Size) {
  require start + n <= field.size, source.size == field.size, mask.size == field.size

  var chunk = [u8(0); n]
  for k in 0..n { chunk[k] = source[start + k] & mask[start + k] }
  for k in 0..n { field[start + k] = chunk[k] }
}
