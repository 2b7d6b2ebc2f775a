// Holds a numeral or a date in words, until it's stored.

part proofs/packed

// The longest is a timestamp's text, at 26 bytes.
pub const packed_words = 4

// Bytes in little-endian words.
pub type Bytes32 = [u64; packed_words]

// A value's bytes, padded with zeros.
pub data Packed { size: Size, words: Bytes32 } where size <= 8 * packed_words

pub spec fn byte_of(word: u64, at: Int) -> u8 { u8.wrap(word >> (8 * (at % 8))) }

// The first few bytes of some words.
pub spec fn bytes_in(words: Bytes32, size: Int) -> [u8] {
  opaque

  claim result.size == size.clamp(0, 32)
  claim every at in 0..result.size { result[at] == byte_of(words[at / 8], at) }

  range_list(0, size.clamp(0, 32)).map(at => byte_of(words[at / 8], at))
}

pub spec fn Packed.bytes(self) -> [u8] { bytes_in(@words, @size) }

pub spec fn Packed.is_padded(self) -> Bool {
  every at in @size..32 { byte_of(@words[at / 8], at) == 0 }
}

pub inline fn pack(bytes: [u8]) -> Packed {
  claim result.bytes() == bytes

  var words = [u64(0); packed_words]
  for index in 0..packed_words {
    words[index] = bytes[min(8 * index, bytes.size)..].load_le64_padded()
  }

  Packed { size: bytes.size, words }
}

// Keeps so many of a word's bytes, which may be none or all, and zeros the rest.
pub inline fn first_bytes(word: u64, count: Int) -> u64 {
  claim every at in 0..8 {
    byte_of(result, at) == if at < count { byte_of(word, at) } else { 0 }
  }

  if count >= 8 { word } else { word & ~(u64.max_value() <<% (8 * (max(count, 0) & 7))) }
}
