test "every byte is copied, whatever the size and whatever came before" {
  source = List.filled_by(400, index => u8(1 + index % 251))
  var copier = Copier.new()
  for size in List.filled_by(400, size => size).repeat(2) {
    var space = List.filled(size, u8(0))
    copier.run(edit space, source[..size])
    expect space == source[..size]
  }
}
