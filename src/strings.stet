// Puts text and bytes into fields of a fixed size.

import ./arena { margin }
import ./specs/rules { is_best_cut }

// Returns how many bytes of a value to keep, if there's only room for so many. Text is cut between
// characters, so that what's kept is still UTF-8.
pub inline fn fitting_size(value: [u8], room: Size, is_text: Bool) -> Size {
  claim is_best_cut(value, result, room, is_text)
  claim result <= min(value.size, room)
  claim if value.size <= room { result == value.size } else { result >= room - 3 }

  if value.size <= room { return value.size }
  if not is_text { return room }
  for back in 0..=min(room, 3) {
    if value[room - back] & 0xc0 != 0x80 { return room - back }
  }

  panic("text is UTF-8, whose characters have at most 4 bytes")
}

// Fills a field with a value, followed by zeros.
pub inline fn store_padded(edit field: [u8], value: [u8]) {
  field[..value.size].copy_from(value)
  field[value.size..].fill(0)
}

// Beyond this width, reading a whole field's worth of bytes costs more than store_padded does. That
// read can run a whole field past the arena's last value, so it can't be wider than the margin.
pub const max_masked = margin

// Any run of ones and then zeros that a field needs is a slice of this.
const masks: List<u8> = List.filled(max_masked, u8(0xff)) + List.filled(max_masked, u8(0))

// Fills a field with the first `size` bytes of `source`, followed by zeros. It copies the first and
// the last n bytes and masks the excess, so that no branch depends on the size.
pub inline fn store_masked<n>(edit field: [u8], source: [u8], size: u64) {
  require n <= field.size <= min(2 * n, max_masked), source.size == field.size, size <= field.size
  claim field == source[..Int(size)] + List.filled(field.size - Int(size), u8(0))

  mask = masks[max_masked - Int(size)..][..field.size]
  copy_masked<n>(edit field, source, mask, 0)
  copy_masked<n>(edit field, source, mask, field.size - n)
}

inline fn copy_masked<n>(edit field: [u8], source: [u8], mask: [u8], start: Size) {
  require start + n <= field.size, source.size == field.size, mask.size == field.size

  var part = [u8(0); n]
  for k in 0..n { part[k] = source[start + k] & mask[start + k] }
  for k in 0..n { field[start + k] = part[k] }
}
