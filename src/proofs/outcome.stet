// Shows that storing what was rightly staged gives the outcome that the caller was promised.

part of cursor

// The outcome of one of a job's lanes.
proof fn is_stored_rightly(job: Job, stage: Stage, lane: Lane, outcome: Outcome) {
  require job.step.conversion.suits(job.chunk.kind, outcome.binding.storage)
  require job.step.max_length == max_length_of(outcome.binding)
  require job.step.placement.field.span.width == outcome.binding.storage.width()
  require outcome.field.size == outcome.binding.storage.width()
  require (job.step.placement.indicator is none) == (outcome.binding.indicator is none)
  require job.chunk.is_backed(lane, job.arena)
  require stage.is_right(job, lane, outcome.trouble), is_field(outcome.field, job, stage, lane)
  require if outcome.binding.indicator is some(own) {
    outcome.indicator.size == own.storage.width
      and is_word(outcome.indicator, stage.lengths()[lane])
  }

  claim outcome.is_for(job.chunk.kind, job.chunk.datum(lane, job.arena)) by {
    cases job.step.conversion
  }

  staged = stage.at(job, lane)
  prove if outcome.binding.indicator is not none
      and -2 <= staged.length <= max_length_of(outcome.binding) {
    signed(outcome.indicator) == staged.length
  }

  prove if staged.is_blank {
    every byte in outcome.field { byte == 0 }
  }

  prove if holds_units(outcome.binding.storage)
      and lowest(outcome.binding.storage)
        <= Int.wrap(staged.word)
        <= highest(outcome.binding.storage) {
    number_in(outcome.field, outcome.binding.storage) == Int.wrap(staged.word)
  }
}
