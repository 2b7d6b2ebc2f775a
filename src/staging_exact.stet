// Runs the exact form of a conversion on the lanes that were left in doubt.

part of staging

fn Stage.convert_exactly(edit self, job: Job, doubts: u64, edit problems: List<Problem>) {
  proved require job.is_sound() and job.has_values(doubts)
  claim @has_done(job, doubts, old problems, problems) and @keeps_others(old self, doubts)

  match job.step.conversion {
    :format_decimal(scale, room) => {
      var numeral = List<u8>()
      @exact_numerals(job, room, doubts, edit problems, cell => {
        write_decimal(Int.wrap(cell), scale, edit numeral)
        pack(numeral)
      })
    }
    :format_float(room) => {
      var numeral = ""
      @exact_numerals(job, room, doubts, edit problems, cell => {
        write_float(F64.from_bits(cell), edit numeral)
        pack(numeral)
      })
    }
    :string(room, is_text, ends_at_zero) =>
      @cut_strings(job, room, is_text, ends_at_zero, doubts, edit problems)
    :date(source, form) => @exact_dates(job, source, form, doubts, edit problems)
    else => @exact_numbers(job, doubts, edit problems)
  }
}

// Returns the bits of a field that holds a number.
inline fn Job.exact_bits(self, lane: Lane) -> u64 fails Trouble {
  proved require @is_sound() and @has_values(u64(1) << lane)
  claim if fails Trouble(trouble) { @allows_error(lane, trouble) }
  claim if succeeds { @allows_bits(lane, result) }

  cell = @chunk.cells[lane]
  match @step.conversion {
    :integer(limits) => u64.wrap(limits.fit(Int.wrap(cell)))
    :scale_up(factor) => u64.wrap(multiply(Int.wrap(cell), factor))
    :scale_down(divisor, limits) => u64.wrap(limits.fit(divide(Int.wrap(cell), divisor)))
    :int_to_float(precision) => floats.from_int(Int.wrap(cell), precision)
    :decimal_to_float(scale, precision) => floats.from_decimal(Int.wrap(cell), scale, precision)
    :float(precision) => floats.from_float(F64.from_bits(cell), precision)
    :float_to_units(scale, limits) => floats.to_units(F64.from_bits(cell), scale, limits)
    :parse_units(scale, limits) => parse_units(@arena.get(cell), scale, limits)
    :parse_float(precision) => parse_float(@arena.get(cell), precision)
    else => panic("the field doesn't hold a number")
  }
}

inline fn Stage.exact_numbers(edit self, job: Job, doubts: u64, edit problems: List<Problem>) {
  proved require job.is_sound() and job.has_values(doubts)
  claim @has_done(job, doubts, old problems, problems) and @keeps_others(old self, doubts)

  var rest = doubts
  spec start = @progress(problems, rest)
  while rest != 0 {
    invariant @progress(problems, rest).follows(start, job)

    spec before = @progress(problems, rest)
    lane = pop_lane(edit rest)
    {
      @words(0)[lane] = job.exact_bits(lane)
      @lengths()[lane] = u64(job.step.placement.field.span.width)
    } catch trouble {
      @reject(job, lane, trouble, edit problems)
    }

    proof one_more_lane(job, start, before, @progress(problems, rest), lane)
  }
}

inline fn Stage.exact_numerals(
  edit self,
  job: Job,
  room: Size,
  doubts: u64,
  edit problems: List<Problem>,
  numeral_of: fn(u64) -> Packed,
) {
  proved require job.step.conversion is :format_decimal(_, own) | :format_float(own) and own == room
  proved require job.has_values(doubts)
  claim @has_done(job, doubts, old problems, problems) and @keeps_others(old self, doubts)

  var rest = doubts
  spec start = @progress(problems, rest)
  while rest != 0 {
    invariant @progress(problems, rest).follows(start, job)

    spec before = @progress(problems, rest)
    lane = pop_lane(edit rest)
    numeral = numeral_of(job.chunk.cells[lane])

    // A number is never shortened, since the digits that were left would be another number.
    if numeral.size > room {
      @reject(job, lane, :out_of_range, edit problems)
    } else {
      @accept(lane, numeral)
    }

    proof one_more_lane(job, start, before, @progress(problems, rest), lane)
  }
}

fn Stage.cut_strings(
  edit self,
  job: Job,
  room: Size,
  is_text: Bool,
  ends_at_zero: Bool,
  doubts: u64,
  edit problems: List<Problem>,
) {
  proved require job.step.conversion == :string(room, is_text, ends_at_zero)
  proved require job.is_sound() and job.has_values(doubts)
  claim @has_done(job, doubts, old problems, problems) and @keeps_others(old self, doubts)

  max_length = job.step.max_length
  var rest = doubts
  spec start = @progress(problems, rest)
  while rest != 0 {
    invariant @progress(problems, rest).follows(start, job)

    spec before = @progress(problems, rest)
    lane = pop_lane(edit rest)
    value = job.arena.get(job.chunk.cells[lane])
    kept = fitting_size(value, room, is_text)
    if value.size > max_length {
      @reject(job, lane, :length_too_large(value.size), edit problems)
    } else if ends_at_zero and value[..kept].has(0) {
      @reject(job, lane, :zero_byte(value.size), edit problems)
    } else {
      @lengths()[lane] = u64(value.size)
      @words(0)[lane] = u64(kept)
      if kept < value.size {
        problems.push(job.problem(lane, :shortened(kept, value.size)))
      }
    }

    proof one_more_lane(job, start, before, @progress(problems, rest), lane)
  }
}

inline fn Stage.accept(edit self, lane: Lane, value: Packed) {
  @lengths()[lane] = u64(value.size)
  for index in 0..packed_words { @words(index)[lane] = value.words[index] }
}

// The field is cleared, or it would still show the row that the last fetch put there.
fn Stage.reject(edit self, job: Job, lane: Lane, trouble: Trouble, edit problems: List<Problem>) {
  claim @at(job, lane).is_error() and @keeps_others(old self, u64(1) << lane)
  claim problems == old problems + [job.problem(lane, trouble)]

  @lengths()[lane] = u64.wrap(error_marker)
  for index in 0..packed_words { @words(index)[lane] = 0 }
  problems.push(job.problem(lane, trouble))
}
