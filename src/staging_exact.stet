// Runs the exact form of a conversion on the lanes that were left in doubt.

part of staging

fn Stage.convert_exactly(edit self, job: Job, doubts: u64, edit problems: List<Problem>) {
  match job.step.conversion {
    :integer(limits) =>
      @exact_numbers(job, doubts, edit problems, cell => u64.wrap(limits.fit(Int.wrap(cell))))
    :scale_up(factor) =>
      @exact_numbers(job, doubts, edit problems, cell => u64.wrap(multiply(Int.wrap(cell), factor)))
    :scale_down(divisor, limits) => @exact_numbers(
      job,
      doubts,
      edit problems,
      cell => u64.wrap(limits.fit(divide(Int.wrap(cell), divisor))),
    )
    :int_to_float(precision) =>
      @exact_numbers(job, doubts, edit problems, cell => floats.from_int(Int.wrap(cell), precision))
    :decimal_to_float(scale, precision) => @exact_numbers(
      job,
      doubts,
      edit problems,
      cell => floats.from_decimal(Int.wrap(cell), scale, precision),
    )
    :float(precision) => @exact_numbers(
      job,
      doubts,
      edit problems,
      cell => floats.from_float(F64.from_bits(cell), precision),
    )
    :float_to_units(scale, limits) => @exact_numbers(
      job,
      doubts,
      edit problems,
      cell => floats.to_units(F64.from_bits(cell), scale, limits),
    )
    :parse_units(scale, limits) => @exact_numbers(
      job,
      doubts,
      edit problems,
      cell => parse_units(job.arena.get(cell), scale, limits),
    )
    :parse_float(precision) => @exact_numbers(
      job,
      doubts,
      edit problems,
      cell => parse_float(job.arena.get(cell), precision),
    )
    :format_decimal(scale, room) => {
      var numeral = List<u8>()
      @exact(job, doubts, edit problems, (lane, edit words) => {
        write_decimal(Int.wrap(job.chunk.cells[lane]), scale, edit numeral)
        put_numeral(numeral, room, lane, edit words)
      })
    }
    :format_float(room) => {
      var numeral = ""
      @exact(job, doubts, edit problems, (lane, edit words) => {
        write_float(F64.from_bits(job.chunk.cells[lane]), edit numeral)
        put_numeral(numeral, room, lane, edit words)
      })
    }
    :string(room, is_text) => @cut_strings(job, room, is_text, doubts, edit problems)
  }
}

inline fn Stage.exact_numbers(
  edit self,
  job: Job,
  doubts: u64,
  edit problems: List<Problem>,
  bits_of: fn(u64) -> u64 fails Trouble,
) {
  @exact(job, doubts, edit problems, (lane, edit words) => {
    words[0][lane] = bits_of(job.chunk.cells[lane])
    job.step.placement.field.span.width
  })
}

// `convert` sets a lane's words, and returns its length.
inline fn Stage.exact(
  edit self,
  job: Job,
  doubts: u64,
  edit problems: List<Problem>,
  convert: fn(Lane, edit [Words]) -> Size fails Trouble,
) {
  var rest = doubts
  while rest != 0 {
    lane = pop_lane(edit rest)
    length = convert(lane, edit @rows[1..]) catch trouble {
      @reject(job, lane, trouble, edit problems)
      continue
    }

    @rows[0][lane] = u64(length)
  }
}

// A number is never shortened, since the digits that were left would be another number.
inline fn put_numeral(numeral: [u8], room: Size, lane: Lane, edit words: [Words]) -> Size
    fails Trouble {
  require numeral.size <= 8 * numeral_words

  if numeral.size > room { fail :out_of_range }
  for index in 0..numeral_words {
    words[index][lane] = numeral[min(8 * index, numeral.size)..].load_le64_padded()
  }

  numeral.size
}

fn Stage.cut_strings(
  edit self,
  job: Job,
  room: Size,
  is_text: Bool,
  doubts: u64,
  edit problems: List<Problem>,
) {
  max_length = job.step.max_length
  var rest = doubts
  while rest != 0 {
    lane = pop_lane(edit rest)
    value = job.arena.get(job.chunk.cells[lane])
    if value.size > max_length {
      @reject(job, lane, :length_too_large(value.size), edit problems)
      continue
    }

    kept = fitting_size(value, room, is_text)
    @rows[0][lane] = u64(value.size)
    @rows[1][lane] = u64(kept)
    if kept < value.size {
      problems.push(job.problem(lane, :shortened(kept, value.size)))
    }
  }
}

// The field is cleared, or it would still show the row that the last fetch put there.
fn Stage.reject(edit self, job: Job, lane: Lane, trouble: Trouble, edit problems: List<Problem>) {
  @rows[0][lane] = u64.wrap(error_marker)
  for edit words in @rows[1..] { words[lane] = 0 }
  problems.push(job.problem(lane, trouble))
}
