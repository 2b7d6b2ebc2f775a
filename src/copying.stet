// Copies bytes with few branches. Sizes vary from row to row, and a branch that's guessed wrong
// costs more than a few overlapping moves.

// Copies the values of one column. Those of 8 to 12 bytes can go either of two ways. They go with
// the short ones until a longer one has been seen, so that numerals all take one branch and names
// another.
pub type Copier { longest_short: ShortSize }

type ShortSize = Int where 7 <= it <= 12

pub fn Copier.new() -> Copier { Copier { longest_short: 12 } }

pub inline fn Copier.run(edit self, edit to: [u8], from: [u8]) {
  require to.size == from.size
  tested claim to == from

  if from.size <= @longest_short {
    if from.size >= 4 {
      copy_in_three<4>(edit to, from)
    } else if from.size >= 1 {
      copy_in_three<1>(edit to, from)
    }

    return
  }

  @longest_short = 7
  if from.size <= 40 {
    copy_in_five<8>(edit to, from)
  } else if from.size <= 160 {
    copy_in_five<32>(edit to, from)
  } else {
    copy_long(edit to, from)
  }
}

// Covers from n to 3n bytes.
inline fn copy_in_three<n>(edit to: [u8], from: [u8]) {
  require n <= from.size <= 3 * n, to.size == from.size
  tested claim to == from

  last = from.size - n
  move<n>(edit to, from, 0)
  move<n>(edit to, from, last / 2)
  move<n>(edit to, from, last)
}

// Covers from n to 5n bytes.
inline fn copy_in_five<n>(edit to: [u8], from: [u8]) {
  require n <= from.size <= 5 * n, to.size == from.size
  tested claim to == from

  last = from.size - n
  move<n>(edit to, from, 0)
  move<n>(edit to, from, last / 4)
  move<n>(edit to, from, last / 2)
  move<n>(edit to, from, 3 * last / 4)
  move<n>(edit to, from, last)
}

inline fn copy_long(edit to: [u8], from: [u8]) {
  require from.size >= 128, to.size == from.size
  tested claim to == from

  last = from.size - 128
  for start in 0..last by 128 { move<128>(edit to, from, start) }
  move<128>(edit to, from, last)
}

inline fn move<n>(edit to: [u8], from: [u8], start: Int) {
  to[start..start + n].copy_from(from[start..start + n])
}
