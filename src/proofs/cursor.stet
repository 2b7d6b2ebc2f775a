// Adds up a fetch's jobs, each of which delivers one binding for one block of rows.

part of cursor

// These show each kind of output as a list of buffers.
inline fn one_buffer(buffer: [u8]) -> ProofOnly<List<List<u8>>> { proof_only([buffer]) }
inline fn all_buffers(buffers: [List<u8>]) -> ProofOnly<List<List<u8>>> { proof_only(buffers) }

spec fn has_room(region: Region, sizes: [Size]) -> Bool {
  region.buffer < sizes.size
    and region.span.offset + (region.span.count - 1) * region.span.stride + region.span.width
      <= sizes[region.buffer]
}

// Whether this is the job for one of the fetch's bindings, and some of its rows.
spec fn is_job_of(fetch: Fetch, job: Job, index: Int) -> Bool {
  bindings = bindings_of(fetch.plan)
  0 <= index < bindings.size
    and job.step.index == index
    and job.step.follows(bindings[index], fetch.plan.kinds, fetch.plan.capacity)
    and job.chunk.kind == fetch.plan.kinds[job.step.column]
    and job.block.first_row == fetch.first_row + job.block.first_record
    and job.block.end_record() <= fetch.records()
    and every lane in job.block.lanes.first..job.block.lanes.end {
      job.chunk.is_backed(lane, job.arena)
        and job.chunk.datum(lane, job.arena)
          == datum_at(fetch.batch, fetch.first_row + job.block.record_of(lane), job.step.column)
    }
}

proof fn is_ready(fetch: Fetch, job: Job, index: Int, buffers: [List<u8>]) {
  require is_job_of(fetch, job, index), fetch.fits(buffers)
  claim job.is_sound() and can_store(job, buffers.size)

  binding = bindings_of(fetch.plan)[index]
  if job.step.placement.indicator is some(own) {
    same_avoidance(
      job.step.placement.field,
      own,
      field_of(binding),
      indicator_of(binding),
      fetch.plan.capacity,
    )
  }
}

proof fn stays_in_bounds(
  fetch: Fetch,
  job: Job,
  index: Int,
  stage: Stage,
  start: [List<u8>],
  before: [List<u8>],
  after: [List<u8>],
) {
  require is_job_of(fetch, job, index),
    fetch.may_change(start, before),
    is_stored(job, stage, before, after)
  claim fetch.may_change(start, after)

  binding = bindings_of(fetch.plan)[index]
  prove every buffer in 0..before.size {
    every at in 0..before[buffer].size {
      after[buffer][at] == before[buffer][at]
        or field_of(binding).has(buffer, at, fetch.records())
        or indicator_of(binding).has(buffer, at, fetch.records())
    }
  }
}

// How far a fetch has got. It has delivered all of `records`, and the first few bindings of the
// records from there to `end`.
spec data Front { records: Int, end: Int, bindings: Int }

spec fn Front.has(self, record: Int, index: Int) -> Bool {
  record < @records or (record < @end and index < @bindings)
}

spec fn Front.is_reached(self, fetch: Fetch, buffers: [List<u8>], problems: [Problem]) -> Bool {
  opaque

  (every problem in problems {
    @has(problem.record, problem.binding) and fetch.is_true(buffers, problem)
  })
    and every record in 0..fetch.records() {
      every index in 0..bindings_of(fetch.plan).size {
        if @has(record, index) { fetch.accounts_for(buffers, record, index, problems) }
      }
    }
}

spec fn front_between_blocks(records: Int) -> Front { Front { records, end: records, bindings: 0 } }

spec fn front_at(block: Block, index: Int) -> Front {
  Front { records: block.first_record, end: block.end_record(), bindings: index }
}

// What a job stores for a lane is what the fetch has to deliver.
proof fn delivers(
  fetch: Fetch,
  job: Job,
  index: Int,
  stage: Stage,
  before: [List<u8>],
  after: [List<u8>],
  lane: Lane,
  trouble: Trouble?,
) {
  require is_job_of(fetch, job, index),
    is_stored(job, stage, before, after),
    stage.is_right(job, lane, trouble),
    stage.has_stand_in(job)
  claim fetch.has_delivered(after, job.block.record_of(lane), index, trouble)

  binding = bindings_of(fetch.plan)[index]
  record = job.block.record_of(lane)
  field = field_of(binding).bytes(after, record)
  indicator = indicator_of(binding).bytes(after, record)
  prove field == job.step.placement.field.bytes(after, record)
  prove if job.step.placement.indicator is some(own) { indicator == own.bytes(after, record) }
  is_stored_rightly(job, stage, lane, Outcome { binding, field, indicator, trouble })
}

// A job leaves another binding's fields alone, and its own in other blocks.
proof fn keeps(
  fetch: Fetch,
  job: Job,
  job_index: Int,
  stage: Stage,
  before: [List<u8>],
  after: [List<u8>],
  record: Int,
  index: Int,
) {
  require is_job_of(fetch, job, job_index), is_stored(job, stage, before, after)
  require 0 <= record,
    0 <= index < bindings_of(fetch.plan).size,
    front_at(job.block, job_index).has(record, index)
  claim every trouble: Trouble? {
    fetch.has_delivered(after, record, index, trouble)
      == fetch.has_delivered(before, record, index, trouble)
  }

  bindings = bindings_of(fetch.plan)
  (kept, written) = (bindings[index], bindings[job_index])
  prove every other in job.block.first_record..job.block.end_record() {
    not field_of(kept).meets(record, field_of(written), other)
      and not field_of(kept).meets(record, indicator_of(written), other)
      and not indicator_of(kept).meets(record, field_of(written), other)
      and not indicator_of(kept).meets(record, indicator_of(written), other)
  } by {
    never_meet(bindings, fetch.plan.capacity, index, record, job_index, other)
  }

  keeps_area(fetch, job, job_index, stage, before, after, field_of(kept), record)
  keeps_area(fetch, job, job_index, stage, before, after, indicator_of(kept), record)
}

proof fn keeps_area(
  fetch: Fetch,
  job: Job,
  index: Int,
  stage: Stage,
  before: [List<u8>],
  after: [List<u8>],
  area: Area,
  record: Int,
) {
  require is_job_of(fetch, job, index), is_stored(job, stage, before, after)
  require every other in job.block.first_record..job.block.end_record() {
    written = bindings_of(fetch.plan)[index]
    not area.meets(record, field_of(written), other)
      and not area.meets(record, indicator_of(written), other)
  }

  claim area.bytes(after, record) == area.bytes(before, record)
}

proof fn one_more_job(
  fetch: Fetch,
  job: Job,
  index: Int,
  stage: Stage,
  before: [List<u8>],
  after: [List<u8>],
  earlier: [Problem],
  problems: [Problem],
) {
  require is_job_of(fetch, job, index),
    front_at(job.block, index).is_reached(fetch, before, earlier)
  require stage.has_done(job, u64.max_value(), earlier, problems),
    stage.has_stand_in(job),
    is_stored(job, stage, before, after)
  claim front_at(job.block, index + 1).is_reached(fetch, after, problems)

  front = front_at(job.block, index)
  prove every problem in earlier { fetch.is_true(after, problem) } by {
    keeps(fetch, job, index, stage, before, after, problem.record, problem.binding)
  }

  prove every at in earlier.size..problems.size { fetch.is_true(after, problems[at]) } by {
    delivers(
      fetch,
      job,
      index,
      stage,
      before,
      after,
      job.lane_of(problems[at]),
      problems[at].trouble,
    )
  }

  prove every record in 0..fetch.records() {
    every other in 0..bindings_of(fetch.plan).size {
      if front.has(record, other) { fetch.accounts_for(after, record, other, problems) }
    }
  } by {
    keeps(fetch, job, index, stage, before, after, record, other)
  }

  prove every record in job.block.first_record..job.block.end_record() {
    fetch.accounts_for(after, record, index, problems)
  } by {
    lane = job.block.lanes.first + record - job.block.first_record
    if stage.is_right(job, lane, none) {
      delivers(fetch, job, index, stage, before, after, lane, none)
    }
  }
}
