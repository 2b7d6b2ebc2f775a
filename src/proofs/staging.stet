// Follows the exact forms as they work through the lanes that were left in doubt.

part of staging

// Whether the lanes outside the mask are as they were.
spec fn Stage.keeps_others(self, before: Stage, mask: u64) -> Bool {
  every lane in 0..page_size {
    has_bit(mask, lane)
      or (@lengths()[lane] == before.lengths()[lane]
        and every index in 0..packed_words { @words(index)[lane] == before.words(index)[lane] })
  }
}

// Whether each of the mask's lanes has a row, and a value that isn't null.
spec fn Job.has_values(self, mask: u64) -> Bool {
  every lane in 0..page_size {
    if has_bit(mask, lane) { @block.lanes.has(lane) and not has_bit(@chunk.nulls, lane) }
  }
}

// Whether only values are left in doubt, and every other lane is right.
spec fn Stage.is_right_but_for(self, job: Job, doubts: u64) -> Bool {
  job.has_values(doubts) and every lane in job.block.lanes.first..job.block.lanes.end {
    has_bit(doubts, lane)
      or @is_right(
        job,
        lane,
        if has_bit(job.chunk.nulls, lane) { null_trouble(job.step) } else { none },
      )
  }
}

// Whether a lane may be given this number.
spec fn Job.allows_bits(self, lane: Int, bits: u64) -> Bool {
  width = @step.placement.field.span.width
  staged = Staged { length: width, word: bits, is_blank: bits == 0 }
  not packs_bytes(@step.conversion)
    and is_converted(@step, @chunk.datum(lane, @arena), staged, none)
}

spec fn Job.allows_error(self, lane: Int, trouble: Trouble) -> Bool {
  staged = Staged { length: error_marker, word: 0, is_blank: true }
  is_converted(@step, @chunk.datum(lane, @arena), staged, trouble)
}

// Whether a lane has just this moment, unless it's null.
spec fn Job.has_stamp(self, lane: Int, stamp: Stamp) -> Bool {
  :date(source, _) = @step.conversion else return false
  has_bit(@chunk.nulls, lane)
    or (stamp.is_sound()
      and instant_of(source, @chunk.datum(lane, @arena)) == Instant { nanos: stamp.since_1970() })
}

// Whether a lane may be given these bytes, unless it's null.
spec fn Job.allows_date(self, lane: Int, value: Packed) -> Bool {
  :date(source, form) = @step.conversion else return false
  has_bit(@chunk.nulls, lane) or form.is_met(instant_of(source, @chunk.datum(lane, @arena)), value)
}

// How things stand between two lanes. `rest` has those that are still in doubt.
spec data Progress { stage: Stage, problems: [Problem], rest: u64 }

spec fn Stage.progress(self, problems: [Problem], rest: u64) -> Progress {
  Progress { stage: self, problems, rest }
}

spec fn Progress.follows(self, start: Progress, job: Job) -> Bool {
  (every lane in 0..page_size {
    if has_bit(@rest, lane) { has_bit(start.rest, lane) }
  }) and @has_done_since(start, job)
}

spec fn Progress.has_done_since(self, start: Progress, job: Job) -> Bool {
  opaque

  @stage.has_done(job, start.rest & ~@rest, start.problems, @problems)
    and @stage.keeps_others(start.stage, start.rest)
}

// Whether one more lane has been put right, with a problem added if it has one.
spec fn Progress.settles(self, lane: Lane, before: Progress, job: Job) -> Bool {
  trouble = @problems.get(before.problems.size)?.trouble
  @stage.keeps_others(before.stage, u64(1) << lane)
    and @stage.is_right(job, lane, trouble)
    and @problems
      == before.problems + if trouble is some(found) { [job.problem(lane, found)] } else { [] }
}

proof fn one_more_lane(job: Job, start: Progress, before: Progress, after: Progress, lane: Lane) {
  require before.follows(start, job), after.settles(lane, before, job), has_bit(before.rest, lane)
  require every other in 0..page_size {
    has_bit(after.rest, other) == (has_bit(before.rest, other) and other != lane)
  }

  claim after.follows(start, job)

  prove every other in 0..page_size {
    other == lane or after.stage.at(job, other) == before.stage.at(job, other)
  }

  prove if after.problems.get(before.problems.size) is some(added) { job.lane_of(added) == lane }
}
