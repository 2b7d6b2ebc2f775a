// Puts text and bytes into fields of a fixed size.

// Returns how many bytes of a value to keep, if there's only room for so many. Text is cut between
// characters, so that what's kept is still UTF-8.
pub inline fn fitting_size(value: [u8], room: Size, is_text: Bool) -> Size {
  claim result <= min(value.size, room)
  claim if value.size <= room { result == value.size } else { result >= room - 3 }

  if value.size <= room { return value.size }
  if is_text { value[..room].trim_partial_char().size } else { room }
}

// Fills a field with a value, followed by zeros.
pub inline fn store_padded(edit field: [u8], value: [u8]) {
  field[..value.size].copy_from(value)
  field[value.size..].fill(0)
}
