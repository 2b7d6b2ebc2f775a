// Copies bytes with few branches. Sizes vary from row to row, and a branch that's guessed wrong
// costs more than a few overlapping moves.

pub const min_short = 4
pub const max_short = 12

// Takes no branch for any of the sizes that numerals and codes usually have. copy_bytes would split
// those at 8, which suits names.
pub inline fn copy_short(edit to: [u8], from: [u8]) {
  claim to == from

  copy_in_three<min_short>(edit to, from)
}

pub inline fn copy_bytes(edit to: [u8], from: [u8]) {
  require to.size == from.size
  claim to == from

  if 8 <= from.size <= 40 {
    copy_in_five<8>(edit to, from)
  } else if from.size < 4 {
    if from.size >= 1 { copy_in_three<1>(edit to, from) }
  } else if 40 < from.size <= 160 {
    copy_in_five<32>(edit to, from)
  } else if from.size > 160 {
    to.copy_from(from)
  } else {
    copy_in_three<4>(edit to, from)
  }
}

// Takes no branch for sizes from 128 to 512.
pub inline fn copy_piece(edit to: [u8], from: [u8]) {
  require to.size == from.size
  claim to == from

  if not (128 <= from.size <= 512) { return to.copy_from(from) }
  last = from.size - 128
  move<128>(edit to, from, 0)
  move<128>(edit to, from, min(128, last))
  move<128>(edit to, from, min(256, last))
  move<128>(edit to, from, last)
}

// Covers from n to 3n bytes.
inline fn copy_in_three<n>(edit to: [u8], from: [u8]) {
  require n <= from.size <= 3 * n, to.size == from.size
  claim to == from

  last = from.size - n
  move<n>(edit to, from, 0)
  move<n>(edit to, from, last / 2)
  move<n>(edit to, from, last)
}

// Covers from n to 5n bytes.
inline fn copy_in_five<n>(edit to: [u8], from: [u8]) {
  require n <= from.size <= 5 * n, to.size == from.size
  claim to == from

  last = from.size - n
  move<n>(edit to, from, 0)
  move<n>(edit to, from, last / 4)
  move<n>(edit to, from, last / 2)
  move<n>(edit to, from, 3 * last / 4)
  move<n>(edit to, from, last)
}

inline fn move<n>(edit to: [u8], from: [u8], start: Int) {
  to[start..start + n].copy_from(from[start..start + n])
}
