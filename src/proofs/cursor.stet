// Adds up a fetch's jobs, each of which delivers one binding for one block of rows.

part of cursor

spec fn has_room(region: Region, sizes: [Size]) -> Bool {
  region.buffer < sizes.size
    and region.span.offset + (region.span.count - 1) * region.span.stride + region.span.width
      <= sizes[region.buffer]
}

// Whether this is the job for one of the fetch's bindings, and some of its rows.
spec fn is_job_of(fetch: Fetch, job: Job, index: Int) -> Bool {
  bindings = bindings_of(fetch.plan)
  0 <= index < bindings.size
    and job.step.binding == index
    and job.step.follows(bindings[index], fetch.plan.kinds, fetch.plan.capacity)
    and job.chunk.kind == fetch.plan.kinds[job.step.column]
    and job.block.first_row == fetch.first_row + job.block.first_record
    and job.block.end_record() <= fetch.records()
    and every lane in job.block.lanes.first..job.block.lanes.end {
      job.chunk.is_backed(lane, job.arena)
        and job.chunk.datum(lane, job.arena)
          == datum_at(fetch.batch, fetch.first_row + job.block.record_of(lane), job.step.column)
    }
}

proof fn is_ready(fetch: Fetch, job: Job, index: Int, buffers: [List<u8>]) {
  require is_job_of(fetch, job, index), fetch.fits(buffers)
  claim job.is_sound() and can_store(job, buffers.size)

  binding = bindings_of(fetch.plan)[index]
  prove job.step.conversion.suits(job.chunk.kind, binding.storage)
  if job.step.placement.indicator is some(own) {
    same_avoidance(
      job.step.placement.field,
      own,
      field_of(binding),
      indicator_of(binding),
      fetch.plan.capacity,
    )
  }
}

proof fn stays_in_bounds(
  fetch: Fetch,
  job: Job,
  index: Int,
  stage: Stage,
  start: [List<u8>],
  before: [List<u8>],
  after: [List<u8>],
) {
  require is_job_of(fetch, job, index),
    fetch.may_change(start, before),
    is_stored(job, stage, before, after)
  claim fetch.may_change(start, after)

  binding = bindings_of(fetch.plan)[index]
  prove every buffer in 0..before.size {
    every at in 0..before[buffer].size {
      after[buffer][at] == before[buffer][at]
        or field_of(binding).has(buffer, at, fetch.records())
        or indicator_of(binding).has(buffer, at, fetch.records())
    }
  }
}
