test "every byte is copied, whatever the size" {
  source = List.filled_by(200, index => u8(1 + index))
  for size in 0..=source.size {
    var space = List.filled(size, u8(0))
    copy_bytes(edit space, source[..size])
    expect space == source[..size]
  }
}

test "every byte of a short value is copied" {
  source = "abcdefghijkl".bytes[..each(min_short..=max_short)]
  var space = List.filled(source.size, u8(0))
  copy_short(edit space, source)
  expect space == source
}
