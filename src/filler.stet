// Converts a binding's stand-in once, when the bindings are checked.

import ./batch { Batch, Kind, Value, arena_of, page_of }
import ./binding { BadBinding }
import ./lanes { Lanes }
import ./plan { Step }
import ./report { Problem }
import ./staging { Block, Job, Stage }

// Puts the value in a batch of its own, so that it's converted by the same code as any row's.
pub fn try_stand_in(step: Step, kind: Kind, value: Value) fails BadBinding {
  var batch = Batch.new([kind]), stage = Stage.new(), problems = List<Problem>()
  batch.add_row([value]) catch _ { fail :wrong_stand_in(step.binding) }

  // A null's indicator has no length, so it sets no limit.
  unlimited = Step { ..step, max_length: Int.max_value() }
  block = Block { first_row: 0, first_record: 0, lanes: Lanes { first: 0, end: 1 } }
  job = Job { step: unlimited, chunk: page_of(batch, 0)[0], arena: arena_of(batch), block }
  stage.convert(job, edit problems)
  if problems.first() is some(problem) { fail :unfit_stand_in(step.binding, problem.trouble) }
}
