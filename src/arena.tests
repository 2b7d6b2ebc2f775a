import ./copying { copy_bytes }

test "a value of any size comes back whole" {
  source = List.filled_by(long_size + 2, index => u8(index % 251))
  sizes = List.filled_by(300, size => size) + [long_size - 1, long_size, 3, long_size + 1, 0]
  var arena = Arena.new()

  // The second time round, there's room for everything.
  for _ in 0..2 {
    arena.clear()
    handles = sizes.map(size => {
      value = source.last_items(size)
      var handle = u64(0)
      fits = arena.try_fill((edit space, used) => {
        var end = used
        handle = try try_write(edit space, edit end, value, copy_bytes)
        end
      })

      if fits { handle } else { arena.add(value) }
    })

    for index, size in sizes { expect arena.get(handles[index]) == source.last_items(size) }
  }
}
