// Says which bytes a list of bindings names, and when that list is a valid layout. These are the
// caller's own terms, which the claims use. None of this runs.

import ../binding { Binding }

// Record n has `width` bytes of the buffer, from `offset + n * stride`.
pub spec data Area { buffer: Int, offset: Int, stride: Int, width: Int }

pub spec fn field_of(binding: Binding) -> Area {
  Area {
    buffer: binding.buffer,
    offset: binding.offset,
    stride: binding.stride,
    width: binding.storage.width(),
  }
}

// A binding with no indicator has an empty area for it.
pub spec fn indicator_of(binding: Binding) -> Area {
  own = binding.indicator else return Area { buffer: 0, offset: 0, stride: 0, width: 0 }
  Area {
    buffer: own.buffer else binding.buffer,
    offset: own.offset,
    stride: own.stride else binding.stride,
    width: own.storage.width,
  }
}

pub spec fn Area.start(self, record: Int) -> Int { @offset + record * @stride }
pub spec fn Area.end(self, record: Int) -> Int { @start(record) + @width }

// Whether a byte is in one of the first few records.
pub spec fn Area.has(self, buffer: Int, at: Int, records: Int) -> Bool {
  @buffer == buffer and any record in 0..records { @start(record) <= at < @end(record) }
}

// A record's bytes, or none of them if there's no room for it.
pub spec fn Area.bytes(self, buffers: [List<u8>], record: Int) -> [u8] {
  buffer = buffers.get(@buffer) else return []
  if 0 <= @start(record) <= @end(record) <= buffer.size {
    buffer[@start(record)..@end(record)]
  } else {
    []
  }
}

pub spec fn Area.fits(self, buffers: [List<u8>], records: Int) -> Bool {
  @width == 0 or (0 <= @buffer < buffers.size and @end(records - 1) <= buffers[@buffer].size)
}

// Whether record i of one area has a byte of record j of the other.
pub spec fn Area.meets(self, i: Int, other: Area, j: Int) -> Bool {
  @buffer == other.buffer and max(@start(i), other.start(j)) < min(@end(i), other.end(j))
}

pub spec fn Area.avoids(self, other: Area, records: Int) -> Bool {
  opaque

  every i in 0..records {
    every j in 0..records { not @meets(i, other, j) }
  }
}

// Whether some buffer could hold the records, and they don't overlap each other.
pub spec fn Area.is_sound(self, records: Int) -> Bool {
  opaque

  @end(records - 1) <= 1 << 56 and every j in 0..records {
    every i in 0..j { not @meets(i, self, j) }
  }
}

// Whether no byte belongs to two fields or indicators, in the same record or in different ones, and
// none is beyond the largest possible buffer.
pub spec fn is_layout(bindings: [Binding], records: Int) -> Bool {
  every j in 0..bindings.size {
    field_of(bindings[j]).is_sound(records)
      and indicator_of(bindings[j]).is_sound(records)
      and field_of(bindings[j]).avoids(indicator_of(bindings[j]), records)
      and every i in 0..j {
        avoids_both(field_of(bindings[j]), bindings[i], records)
          and avoids_both(indicator_of(bindings[j]), bindings[i], records)
      }
  }
}

pub spec fn avoids_both(area: Area, binding: Binding, records: Int) -> Bool {
  field_of(binding).avoids(area, records) and indicator_of(binding).avoids(area, records)
}
