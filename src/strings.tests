test "a masked copy never shows the next value's bytes, at any width" {
  source = List.filled_by(max_masked + 2, index => u8(index + 1))
  for width in 1..=source.size {
    for size in [0, 1, width / 2, width - 1, width] {
      var field = List.filled(width, u8(0xaa))
      store_prefix(edit field, source, size)
      expect field == source[..size] + List.filled(width - size, u8(0))
    }
  }
}
