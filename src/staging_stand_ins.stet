// Converts a binding's stand-in once, when the bindings are checked, and stages it for each null.

part of staging

pub data ConvertedStandIn {
  // These are staged in place of a value's words.
  words: Bytes32,
  // The text or bytes, if there are any, with a margin after them as in an arena.
  bytes: List<u8> = [],
  // What an indicator would have had, if this had been a row's value.
  length: ProofOnly<Int>,
}

pub spec fn ConvertedStandIn.staged(self) -> Staged {
  Staged { length: @length, word: @words[0], is_blank: false, words: @words }
}

// Whether it's what the step's conversion makes of this value.
pub spec fn ConvertedStandIn.is_for(self, step: Step, datum: Datum) -> Bool {
  opaque

  is_converted(for_stand_in(step), datum, @staged(), none)
    and (step.conversion is not :string(_, _, _) or datum.bytes().is_prefix_of(@bytes))
}

// A null's indicator has no length, so it sets no limit.
pub fn for_stand_in(step: Step) -> Step {
  Step { ..step, max_length: Int.max_value(), stand_in: none }
}

// Returns none if the binding has no stand-in. It puts the stand-in in a batch of its own, so that
// it's converted by the same code as any row's value.
internal fn convert_stand_in(step: Step, kind: Kind, binding: Binding) -> ConvertedStandIn?
    fails BadBinding {
  proved require step.conversion.suits(kind, binding.storage)
  proved require step.placement.field.span.width == binding.storage.width()
  claim if succeeds {
    Step { ..step, stand_in: result }.has_stand_in_of(binding, kind)
  }

  claim if fails BadBinding(why) {
    match why {
      :wrong_stand_in(index) => index == step.index and not has_right_kind(binding, kind)
      :unfit_stand_in(index, trouble) => index == step.index and is_unfit(binding, kind, trouble)
      else => false
    }
  }

  stand_in = try binding.stand_in
  var batch = Batch.new([kind]), stage = Stage.new(), problems = List<Problem>()
  batch.add_row([stand_in.value()]) catch _ { fail :wrong_stand_in(step.index) }

  unlimited = for_stand_in(step)
  block = Block { first_row: 0, first_record: 0, lanes: Lanes { first: 0, end: 1 } }
  job = Job { step: unlimited, chunk: page_of(batch, 0)[0], arena: arena_of(batch), block }
  stage.convert(job, edit problems)
  if problems.first() is some(problem) {
    proof is_rightly_refused(unlimited, kind, binding, stage.at(job, 0), problem.trouble)
    fail :unfit_stand_in(step.index, problem.trouble)
  }

  words = [stage.words(0)[0], stage.words(1)[0], stage.words(2)[0], stage.words(3)[0]]
  var converted = ConvertedStandIn { words, length: proof_only(stage.at(job, 0).length) }
  if step.conversion is :string(_, _, _) {
    converted.bytes = job.arena.get(job.chunk.cells[0]) + List.filled(margin, u8(0))
  }

  converted
}

// The step's stand-in, if the block has a null that needs it.
pub inline fn Job.stand_in(self) -> read ConvertedStandIn? {
  if @step.stand_in is some(own) and @chunk.nulls & @block.lanes.mask() != 0 { own } else { none }
}

// Whether each null has the words of the step's stand-in, if it has one.
pub spec fn Stage.has_stand_in(self, job: Job) -> Bool {
  stand_in = job.step.stand_in else return true
  every lane in job.block.lanes.first..job.block.lanes.end {
    if has_bit(job.chunk.nulls, lane) { @at(job, lane).words == stand_in.words }
  }
}

// This is a pass of its own, since doing it in the quick forms slows bindings with no stand-in.
simd fn Stage.put_stand_in(edit self, nulls: u64, words: Bytes32) {
  claim @lengths() == (old self).lengths()
  claim every index in 0..packed_words {
    every lane in 0..page_size {
      @words(index)[lane]
        == if has_bit(nulls, lane) { words[index] } else { (old self).words(index)[lane] }
    }
  }

  for index in 0..packed_words {
    edit row = @words(index)
    word = words[index]
    for lane in 0..page_size {
      row[lane] = if has_lane(nulls, lane) { word } else { row[lane] }
    }
  }
}
