// Ties packed words to the bytes that they came from.

part of packed

// Words that were loaded from some bytes have those bytes.
pub proof fn has_bytes(words: Bytes32, bytes: [u8], start: Int, size: Int) {
  require start >= 0, 1 <= size <= 32
  require every index in 0..4 {
    8 * index >= size or bytes.le64(start + 8 * index) == words[index]
  }

  claim start + size <= bytes.size and bytes[start..start + size] == bytes_in(words, size)
}
