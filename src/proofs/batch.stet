// Describes a batch's insides, for the claims that keep them in order.

part of batch

// How many of a chunk's lanes have a row.
spec fn lanes_in_use(index: Int, rows: Int, columns: Int) -> Int {
  open_page = rows / page_size * columns
  if index < open_page {
    page_size
  } else if index < open_page + columns {
    rows % page_size
  } else {
    0
  }
}

spec fn Chunk.is_sound(self) -> Bool { @kind is :text or not @expects_short_text }

spec fn Chunk.has_no_null_from(self, first: Int) -> Bool {
  every lane in first..page_size { not has_bit(@nulls, lane) }
}

spec fn Chunk.are_backed(self, lanes: Int, arena: Arena) -> Bool {
  every lane in 0..lanes { @is_backed(lane, arena) }
}

// Whether at most this one lane has changed.
spec fn Chunk.follows(self, before: Chunk, lane: Int) -> Bool {
  @kind == before.kind
    and @expects_short_text == before.expects_short_text
    and every other in 0..page_size {
      other == lane
        or (@cells[other] == before.cells[other]
          and has_bit(@nulls, other) == has_bit(before.nulls, other))
    }
}

// Whether a lane has this value. A text has to be in the used part of the arena's space.
spec fn Chunk.has(self, lane: Lane, value: Value, space: [u8]) -> Bool {
  can_hold(@kind, value) and has_bit(@nulls, lane) == (value is :null) and match datum_for(value) {
    :null => @cells[lane] == 0
    :number(bits) => @cells[lane] == bits
    :string(bytes) => is_written(@cells[lane], bytes, space)
  }
}

// Whether only lanes and bytes that no row uses have changed.
spec fn Batch.has_rows_of(self, before: Batch) -> Bool {
  open_page = before.size / page_size * before.kinds.size
  @kinds == before.kinds
    and @arena.has_values_of(before.arena)
    and @chunks.size >= before.chunks.size
    and every index, chunk in before.chunks {
      @chunks[index].agrees(
        chunk,
        if index < open_page { page_size } else { before.size % page_size },
      )
    }
}

spec fn Chunk.agrees(self, other: Chunk, lanes: Int) -> Bool {
  every lane in 0..min(lanes, page_size) {
    @cells[lane] == other.cells[lane] and has_bit(@nulls, lane) == has_bit(other.nulls, lane)
  }
}
