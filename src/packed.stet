// Holds a numeral or a date in words, until it's stored.

// The longest is a timestamp's text, at 26 bytes.
pub const numeral_words = 4

// A value's bytes in little-endian words, padded with zeros.
pub data Packed { size: Size, words: [u64; numeral_words] } where size <= 8 * numeral_words

pub inline fn pack(bytes: [u8]) -> Packed {
  var words = [u64(0); numeral_words]
  for index in 0..numeral_words {
    words[index] = bytes[min(8 * index, bytes.size)..].load_le64_padded()
  }

  Packed { size: bytes.size, words }
}
