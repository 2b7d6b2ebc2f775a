test "a value of any size comes back whole" {
  source = List.filled_by(long_size + 2, index => u8(index % 251))
  sizes = List.filled_by(300, size => size) + [long_size - 1, long_size, 3, long_size + 1, 0]
  var arena = Arena.new(), copier = Copier.new()
  handles = sizes.map(size => {
    value = source.last_items(size)
    arena.try_add(value, edit copier) else arena.add(value)
  })

  for index, size in sizes { expect arena.get(handles[index]) == source.last_items(size) }
}
