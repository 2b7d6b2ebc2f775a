// Runs the quick form of a conversion on all of a block's lanes.

part of staging

// Returns a mask of the lanes that are left in doubt, which never has a null.
inline fn Stage.convert_quickly(edit self, job: Job) -> u64 {
  proved require job.is_sound()

  // Without the hint this takes a long search, which a user's release may have to repeat.
  claim @is_right_but_for(job, result) by { unfold @is_right_but_for(job, result) }

  cells = job.chunk.cells
  match job.step.conversion {
    // One numeral or date is read sooner than a vector of them.
    :parse_units(_, _) | :parse_float(_) | :date(:text, _) if job.block.size() == 1 =>
      @doubt_all(job)
    :integer(limits) =>
      @quick_numbers(job, lane => (cells[lane], limits.has(Int.wrap(cells[lane]))))
    :scale_up(factor) => @quick_numbers(job, lane => scale_up(Int.wrap(cells[lane]), factor))
    :scale_down(divisor, limits) =>
      @quick_numbers(job, lane => scale_down(Int.wrap(cells[lane]), divisor, limits))
    :int_to_float(:single) =>
      @quick_widened(job, wide => (u64(F32(wide).bits()), F64(F32(wide)) == wide))
    :int_to_float(:double) => @quick_widened(job, wide => (wide.bits(), true))
    :decimal_to_float(scale, precision) => {
      divisor = F64(powers_of_ten[scale])
      match precision {
        :single => @quick_widened(job, wide => narrow_estimate(wide / divisor))
        :double => @quick_widened(job, wide => ((wide / divisor).bits(), true))
      }
    }
    :float(:single) => @quick_numbers(job, lane => narrow(F64.from_bits(cells[lane])))
    :float(:double) => @quick_numbers(job, lane => (cells[lane], true))
    :float_to_units(scale, limits) => {
      factor = F64(powers_of_ten[scale])
      @quick_numbers(job, lane => float_to_units(F64.from_bits(cells[lane]), factor, limits))
    }
    :parse_units(0, limits) =>
      @quick_parsed(job, point_words: 0, reading => reading.to_integer(limits))
    :parse_units(scale, _) => @quick_parsed(job, point_words: 1, reading => reading.to_units(scale))
    :parse_float(:single) =>
      @quick_parsed(job, point_words: 3, reading => narrow_estimate(reading.estimate().0))
    :parse_float(:double) => @quick_parsed(job, point_words: 3, reading => {
      (estimate, is_nearest) = reading.estimate()
      (estimate.bits(), is_nearest)
    })
    :format_decimal(scale, room) if scale < 8 => @quick<packed_words>(job, lane => {
      (spelling, is_sure) = spell_decimal(Int.wrap(cells[lane]), scale)
      words = [spelling.head, spelling.tail, 0, 0]
      (Converted { length: u64(spelling.size), words }, is_sure & (spelling.size <= room))
    })
    :format_decimal(_, _) | :format_float(_) => @doubt_all(job)
    :date(source, form) => @quick_dates(job, source, form)
    :string(room, _, ends_at_zero) => {
      longest = min(min(room, job.step.max_length), long_size - 1)

      // Zero bytes are rare, so one of them leaves the whole block to the exact form.
      has_zero = ends_at_zero and has_zero_byte(job.block.lanes, cells, job.arena.bytes, longest)
      @quick<1>(job, lane => {
        size = short_size_of(cells[lane])
        (Converted { length: u64(size), words: [u64(size)] }, (size <= longest) & (not has_zero))
      })
    }
  }
}

inline fn Stage.doubt_all(edit self, job: Job) -> u64 {
  @quick<packed_words>(job, _ => (Converted { length: 0, words: [0; packed_words] }, false))
}

// Gives `convert` each of a column's integers as a float.
inline fn Stage.quick_widened(edit self, job: Job, convert: fn(F64) -> (u64, Bool)) -> u64 {
  @quick_numbers(job, lane => {
    (wide, is_exact) = widen(Int.wrap(job.chunk.cells[lane]))
    (bits, is_sure) = convert(wide)
    (bits, is_exact & is_sure)
  })
}

// Gives `convert` each of a column's plain numerals.
inline fn Stage.quick_parsed(
  edit self,
  job: Job,
  point_words: Int,
  convert: fn(Reading) -> (u64, Bool),
) -> u64 {
  var readings = Readings.new()
  readings.fill(job.block.lanes, job.chunk.cells, job.arena.bytes, point_words)
  @quick_numbers(job, lane => convert(readings.at(lane))) | (readings.doubts & ~job.chunk.nulls)
}

inline fn Stage.quick_numbers(edit self, job: Job, convert: fn(Lane) -> (u64, Bool)) -> u64 {
  width = job.step.placement.field.span.width
  @quick<1>(job, lane => {
    (bits, is_sure) = convert(lane)
    (from_bits(bits, width), is_sure)
  })
}

// Stages what `convert` makes of each lane, and returns a mask of those that it isn't sure of. A
// null gets its marker and zeros instead.
inline fn Stage.quick<n>(edit self, job: Job, convert: fn(Lane) -> (Converted<n>, Bool)) -> u64 {
  nulls = job.chunk.nulls
  doubts = map_lanes<1 + n>(job.block.lanes, edit @rows, lane => {
    (Converted { length, words }, is_sure) = convert(lane)
    is_null = has_lane(nulls, lane)
    var kept = [u64(0); 1 + n]
    kept[0] = if is_null { u64.wrap(null_marker) } else { length }
    for index in 0..n {
      kept[1 + index] = if is_null { 0 } else { words[index] }
    }

    (kept, is_sure)
  })

  doubts & ~nulls
}
