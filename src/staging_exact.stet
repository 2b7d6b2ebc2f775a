// Runs the exact form of a conversion on the lanes that were left in doubt.

part of staging

fn Stage.convert_exactly(edit self, job: Job, doubts: u64, edit problems: List<Problem>) {
  proved require job.is_sound() and job.has_values(doubts)
  claim @has_done(job, doubts, old problems, problems) and @keeps_others(old self, doubts)

  match job.step.conversion {
    :format_decimal(scale, room) => {
      var numeral = List<u8>()
      @each_doubt(
        job,
        doubts,
        edit problems,
        () => :format_decimal(scale, room),
        (edit stage, own, lane, edit found) => {
          write_decimal(Int.wrap(own.chunk.cells[lane]), scale, edit numeral)
          stage.settle_numeral(own, lane, pack(numeral), room, edit found)
        },
      )
    }
    :format_float(room) => {
      var numeral = ""
      @each_doubt(
        job,
        doubts,
        edit problems,
        () => :format_float(room),
        (edit stage, own, lane, edit found) => {
          write_float(F64.from_bits(own.chunk.cells[lane]), edit numeral)
          stage.settle_numeral(own, lane, pack(numeral), room, edit found)
        },
      )
    }
    :string(room, is_text, ends_at_zero) => @each_doubt(
      job,
      doubts,
      edit problems,
      () => :string(room, is_text, ends_at_zero),
      (edit stage, own, lane, edit found) => stage.settle_string(
        own,
        lane,
        room,
        is_text,
        ends_at_zero,
        edit found,
      ),
    )
    :date(source, form) => @each_doubt(
      job,
      doubts,
      edit problems,
      () => :date(source, form),
      (edit stage, own, lane, edit found) => stage.settle_date(own, lane, source, form, edit found),
    )
    else => @each_doubt(job, doubts, edit problems, () => job.step.conversion, Stage.settle_number)
  }
}

// Gives each lane that's in doubt to `settle`, which stages its value and reports any trouble.
// `conversion` never runs, and tells the proof that the limits which `settle` captured are the
// job's. This isn't inline, as that slows the loop for C texts.
fn Stage.each_doubt(
  edit self,
  job: Job,
  doubts: u64,
  edit problems: List<Problem>,
  conversion: fn() -> Conversion,
  settle: fn(edit Stage, Job, Lane, edit List<Problem>),
) {
  proved require job.step.conversion == conversion()
  proved require job.is_sound() and job.has_values(doubts)
  claim @has_done(job, doubts, old problems, problems) and @keeps_others(old self, doubts)

  var rest = doubts
  spec start = @progress(problems, rest)
  while rest != 0 {
    invariant @progress(problems, rest).follows(start, job)

    spec before = @progress(problems, rest)
    lane = pop_lane(edit rest)
    settle(edit self, job, lane, edit problems)
    proof one_more_lane(job, start, before, @progress(problems, rest), lane)
  }
}

inline fn Stage.settle_number(edit self, job: Job, lane: Lane, edit problems: List<Problem>) {
  bits = job.exact_bits(lane) catch trouble { return @reject(job, lane, trouble, edit problems) }
  @accept(lane, from_bits(bits, job.step.placement.field.span.width))
}

// Returns the bits of a field that holds a number.
inline fn Job.exact_bits(self, lane: Lane) -> u64 fails Trouble {
  proved require @is_sound() and @has_values(u64(1) << lane)
  claim if fails Trouble(trouble) { @allows_error(lane, trouble) }
  claim if succeeds { @allows_bits(lane, result) }

  cell = @chunk.cells[lane]
  match @step.conversion {
    :integer(limits) => u64.wrap(limits.fit(Int.wrap(cell)))
    :scale_up(factor) => u64.wrap(multiply(Int.wrap(cell), factor))
    :scale_down(divisor, limits) => u64.wrap(limits.fit(divide(Int.wrap(cell), divisor)))
    :int_to_float(precision) => floats.from_int(Int.wrap(cell), precision)
    :decimal_to_float(scale, precision) => floats.from_decimal(Int.wrap(cell), scale, precision)
    :float(precision) => floats.from_float(F64.from_bits(cell), precision)
    :float_to_units(scale, limits) => floats.to_units(F64.from_bits(cell), scale, limits)
    :parse_units(scale, limits) => parse_units(@arena.get(cell), scale, limits)
    :parse_float(precision) => parse_float(@arena.get(cell), precision)
    else => panic("the field doesn't hold a number")
  }
}

inline fn Stage.settle_numeral(
  edit self,
  job: Job,
  lane: Lane,
  numeral: Packed,
  room: Size,
  edit problems: List<Problem>,
) {
  // A number is never shortened, since the digits that were left would be another number.
  if numeral.size > room { return @reject(job, lane, :out_of_range, edit problems) }
  @accept(lane, from_packed(numeral))
}

inline fn Stage.settle_string(
  edit self,
  job: Job,
  lane: Lane,
  room: Size,
  is_text: Bool,
  ends_at_zero: Bool,
  edit problems: List<Problem>,
) {
  value = job.arena.get(job.chunk.cells[lane])
  kept = fitting_size(value, room, is_text)
  if value.size > job.step.max_length {
    @reject(job, lane, :length_too_large(value.size), edit problems)
  } else if ends_at_zero and value[..kept].has(0) {
    @reject(job, lane, :zero_byte(value.size), edit problems)
  } else {
    @accept(lane, Converted { length: u64(value.size), words: [u64(kept)] })
    if kept < value.size {
      problems.push(job.problem(lane, :shortened(kept, value.size)))
    }
  }
}

inline fn Stage.settle_date(
  edit self,
  job: Job,
  lane: Lane,
  source: Source,
  form: Form,
  edit problems: List<Problem>,
) {
  date = convert_date(job.chunk.cells[lane], job.arena, source, form) catch trouble {
    return @reject(job, lane, trouble, edit problems)
  }

  @accept(lane, from_packed(date))
}

inline fn Stage.accept<n>(edit self, lane: Lane, value: Converted<n>) {
  @lengths()[lane] = value.length
  for index in 0..n { @words(index)[lane] = value.words[index] }
}

// The field is cleared, or it would still show the row that the last fetch put there.
fn Stage.reject(edit self, job: Job, lane: Lane, trouble: Trouble, edit problems: List<Problem>) {
  claim @at(job, lane).is_error() and @keeps_others(old self, u64(1) << lane)
  claim problems == old problems + [job.problem(lane, trouble)]

  @lengths()[lane] = u64.wrap(error_marker)
  for index in 0..packed_words { @words(index)[lane] = 0 }
  problems.push(job.problem(lane, trouble))
}
