// Holds a numeral or a date in words, until it's stored.

// The longest is a timestamp's text, at 26 bytes.
pub const numeral_words = 4

// Bytes in little-endian words.
pub type Bytes32 = [u64; numeral_words]

// A value's bytes, padded with zeros.
pub data Packed { size: Size, words: Bytes32 } where size <= 8 * numeral_words

pub inline fn pack(bytes: [u8]) -> Packed {
  var words = [u64(0); numeral_words]
  for index in 0..numeral_words {
    words[index] = bytes[min(8 * index, bytes.size)..].load_le64_padded()
  }

  Packed { size: bytes.size, words }
}

// Keeps so many of a word's bytes, which may be none or all, and zeros the rest.
pub inline fn first_bytes(word: u64, count: Int) -> u64 {
  if count >= 8 { word } else { word & ~(u64.max_value() <<% (8 * (max(count, 0) & 7))) }
}
