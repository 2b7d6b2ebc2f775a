// Converts a binding's stand-in once, when the bindings are checked.

import ./arena { margin }
import ./batch { Batch, Kind, Value, arena_of, page_of }
import ./binding { BadBinding }
import ./lanes { Lanes }
import ./packed { Bytes32 }
import ./plan { Step }
import ./report { Problem }
import ./staging { Block, Job, Stage }

// A stand-in that's been converted.
pub data Filler {
  // These are staged in place of a value's words.
  words: Bytes32,
  // The text or bytes, if there are any, with a margin after them as in an arena.
  bytes: List<u8> = [],
}

// Puts the value in a batch of its own, so that it's converted by the same code as any row's.
pub fn filler_for(step: Step, kind: Kind, value: Value) -> Filler fails BadBinding {
  var batch = Batch.new([kind]), stage = Stage.new(), problems = List<Problem>()
  batch.add_row([value]) catch _ { fail :wrong_stand_in(step.binding) }

  // A null's indicator has no length, so it sets no limit.
  unlimited = Step { ..step, max_length: Int.max_value() }
  block = Block { first_row: 0, first_record: 0, lanes: Lanes { first: 0, end: 1 } }
  job = Job { step: unlimited, chunk: page_of(batch, 0)[0], arena: arena_of(batch), block }
  stage.convert(job, edit problems)
  if problems.first() is some(problem) { fail :unfit_stand_in(step.binding, problem.trouble) }

  words = [stage.words(0)[0], stage.words(1)[0], stage.words(2)[0], stage.words(3)[0]]
  if step.conversion is not :string(_, _, _) { return Filler { words } }
  Filler { words, bytes: job.arena.get(job.chunk.cells[0]) + List.filled(margin, u8(0)) }
}
