// Converts a binding's stand-in once, when the bindings are checked.

import ./arena { margin }
import ./batch { Batch, Datum, Kind, arena_of, page_of }
import ./binding { BadBinding, Binding }
import ./cursor { is_rightly_refused }
import ./lanes { Lanes }
import ./packed { Bytes32 }
import ./plan { Step }
import ./report { Problem }
import ./specs/outcome { is_unfit }
import ./specs/rules { has_right_kind }
import ./specs/staged { Staged, is_converted }
import ./staging { Block, Job, Stage }

// A stand-in that's been converted.
pub data Filler {
  // These are staged in place of a value's words.
  words: Bytes32,
  // The text or bytes, if there are any, with a margin after them as in an arena.
  bytes: List<u8> = [],
  // What an indicator would have had, if this had been a row's value.
  length: ProofOnly<Int>,
}

pub spec fn Filler.staged(self) -> Staged {
  Staged { length: @length, word: @words[0], is_blank: false, words: @words }
}

// Whether it's what the step's conversion makes of this value.
pub spec fn Filler.is_for(self, step: Step, datum: Datum) -> Bool {
  opaque

  is_converted(for_stand_in(step), datum, @staged(), none)
    and (step.conversion is not :string(_, _, _) or datum.bytes().is_prefix_of(@bytes))
}

// A null's indicator has no length, so it sets no limit.
pub fn for_stand_in(step: Step) -> Step {
  Step { ..step, max_length: Int.max_value(), filler: none }
}

// Returns none if the binding has no stand-in. It puts the stand-in in a batch of its own, so that
// it's converted by the same code as any row's value.
internal fn filler_for(step: Step, kind: Kind, source: Binding) -> Filler? fails BadBinding {
  proved require step.conversion.suits(kind, source.storage)
  proved require step.placement.field.span.width == source.storage.width()
  claim if succeeds { Step { ..step, filler: result }.has_filler_for(source, kind) }
  claim if fails BadBinding(why) {
    match why {
      :wrong_stand_in(binding) => binding == step.binding and not has_right_kind(source, kind)
      :unfit_stand_in(binding, trouble) =>
        binding == step.binding and is_unfit(source, kind, trouble)
      else => false
    }
  }

  stand_in = try source.stand_in
  var batch = Batch.new([kind]), stage = Stage.new(), problems = List<Problem>()
  batch.add_row([stand_in.value()]) catch _ { fail :wrong_stand_in(step.binding) }

  unlimited = for_stand_in(step)
  block = Block { first_row: 0, first_record: 0, lanes: Lanes { first: 0, end: 1 } }
  job = Job { step: unlimited, chunk: page_of(batch, 0)[0], arena: arena_of(batch), block }
  stage.convert(job, edit problems)
  if problems.first() is some(problem) {
    proof is_rightly_refused(unlimited, kind, source, stage.at(job, 0), problem.trouble)
    fail :unfit_stand_in(step.binding, problem.trouble)
  }

  words = [stage.words(0)[0], stage.words(1)[0], stage.words(2)[0], stage.words(3)[0]]
  var filler = Filler { words, length: proof_only(stage.at(job, 0).length) }
  if step.conversion is :string(_, _, _) {
    filler.bytes = job.arena.get(job.chunk.cells[0]) + List.filled(margin, u8(0))
  }

  filler
}
