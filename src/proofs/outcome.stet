// Shows that storing what was rightly staged gives the outcome that the caller was promised.

part of cursor

// Whether the step converts this kind of column for the binding's field.
spec fn is_step_for(step: Step, kind: Kind, binding: Binding) -> Bool {
  step.conversion.suits(kind, binding.storage)
    and step.max_length == max_length_of(binding)
    and step.placement.field.span.width == binding.storage.width()
}

// Whether a field has what's staged for this value.
spec fn has_staged(field: [u8], conversion: Conversion, datum: Datum, staged: Staged) -> Bool {
  match conversion {
    :string(_, _, _) => every at, byte in field {
      if at >= staged.word {
        byte == 0
      } else {
        at >= datum.bytes().size or byte == datum.bytes()[at]
      }
    }
    _ if packs_bytes(conversion) => every at, byte in field {
      byte == if at < 32 { byte_of(staged.words[at / 8], at) } else { 0 }
    }
    else => is_word(field, staged.word)
  }
}

spec fn is_of_kind(datum: Datum, kind: Kind) -> Bool {
  if kind is :text | :bytes { datum is :string(_) } else { datum is :number(_) }
}

// The outcome of a value that isn't null, whether it's a row's or a stand-in.
proof fn is_value_right(step: Step, kind: Kind, datum: Datum, staged: Staged, outcome: Outcome) {
  require is_step_for(step, kind, outcome.binding), is_of_kind(datum, kind)
  require outcome.field.size == outcome.binding.storage.width()
  require is_converted(step, datum, staged, outcome.trouble)
  require has_staged(outcome.field, step.conversion, datum, staged)
  require if staged.is_blank {
    every byte in outcome.field { byte == 0 }
  }

  require if outcome.binding.indicator is not none
      and -2 <= staged.length <= max_length_of(outcome.binding) {
    signed(outcome.indicator) == staged.length
  }

  claim outcome.is_value(kind, datum) by { cases step.conversion }

  prove if holds_units(outcome.binding.storage)
      and lowest(outcome.binding.storage)
        <= Int.wrap(staged.word)
        <= highest(outcome.binding.storage) {
    number_in(outcome.field, outcome.binding.storage) == Int.wrap(staged.word)
  }
}

// The outcome of one of a job's lanes.
proof fn is_stored_rightly(job: Job, stage: Stage, lane: Lane, outcome: Outcome) {
  require is_step_for(job.step, job.chunk.kind, outcome.binding)
  require job.step.has_stand_in_of(outcome.binding, job.chunk.kind), stage.has_stand_in(job)
  require outcome.field.size == outcome.binding.storage.width()
  require (job.step.placement.indicator is none) == (outcome.binding.indicator is none)
  require job.chunk.is_backed(lane, job.arena)
  require stage.is_right(job, lane, outcome.trouble), is_field(outcome.field, job, stage, lane)
  require if outcome.binding.indicator is some(own) {
    outcome.indicator.size == own.storage.width
      and is_word(outcome.indicator, stage.lengths()[lane])
  }

  claim outcome.is_for(job.chunk.kind, job.chunk.datum(lane, job.arena))

  staged = stage.at(job, lane)
  datum = job.chunk.datum(lane, job.arena)
  prove if outcome.binding.indicator is not none
      and -2 <= staged.length <= max_length_of(outcome.binding) {
    signed(outcome.indicator) == staged.length
  }

  if datum is not :null {
    is_value_right(job.step, job.chunk.kind, datum, staged, outcome)
  } else if outcome.binding.stand_in is some(own) and job.step.stand_in is some(converted) {
    is_value_right(
      for_stand_in(job.step),
      job.chunk.kind,
      datum_for(own.value()),
      converted.staged(),
      field_alone(outcome.binding, outcome.field, none),
    )
  }
}

// Trouble in staging a stand-in is trouble that the caller would have seen in a row.
pub proof fn is_rightly_refused(
  step: Step,
  kind: Kind,
  binding: Binding,
  staged: Staged,
  trouble: Trouble,
) {
  require is_step_for(step, kind, Binding { ..binding, indicator: none })
  require binding.stand_in is some(own)
    and can_hold(kind, own.value())
    and is_converted(step, datum_for(own.value()), staged, trouble)
  claim is_unfit(binding, kind, trouble)

  if binding.stand_in is some(own) {
    datum = datum_for(own.value())
    field = remains_of(datum, trouble, binding.storage.width())
    blank = Staged { length: -2, word: 0, is_blank: true }
    left = if trouble is :shortened(_, _) { Staged { ..staged, is_blank: false } } else { blank }
    is_value_right(step, kind, datum, left, field_alone(binding, field, trouble))
  }
}
