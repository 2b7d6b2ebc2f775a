// Delivers a batch's rows, one array of records at a time.

part proofs/cursor, proofs/outcome

import ./batch {
  Batch, Datum, Kind, Lane, arena_of, can_hold, datum_at, datum_for, kinds_of, page_of, page_size,
}
import ./binding { Binding }
import ./conversion { Conversion }
import ./lanes { Lanes }
import ./layout { Region, same_avoidance }
import ./lookahead { Lookahead }
import ./packed { byte_of }
import ./plan { Plan, Step, bindings_of, steps_of }
import ./proofs/no_overlap { never_meet }
import ./report { Problem, Report, Trouble, summarize }
import ./specs/area { Area, field_of, indicator_of }
import ./specs/delivery { Fetch }
import ./specs/outcome { Outcome, field_alone, is_unfit, remains_of }
import ./specs/rules { highest, holds_units, lowest, max_length_of, number_in, signed }
import ./specs/staged { Staged, is_converted, packs_bytes }
import ./specs/stored { can_store, is_field, is_stored, is_word }
import ./staging { Block, Job, Stage, for_stand_in }
import ./storing { store, store_many }

pub data WrongColumns {}

WrongColumns is Shown {
  fn text(self) -> Text {
    "the batch doesn't have the columns that the plan was made for"
  }
}

// A buffer that wasn't passed at all counts as having no bytes.
pub data ShortBuffer { buffer: Size, size: Size, needed: Size }

ShortBuffer is Shown {
  fn text(self) -> Text { "buffer {@buffer} has {@size} bytes, and needs {@needed}" }
}

pub type Cursor { plan: read Plan, batch: read Batch, pub readonly next_row: Size, stage: Stage }
  where next_row <= batch.size
  claim kinds_of(@batch) == @plan.kinds

pub fn Cursor.new(plan: Plan, batch: Batch) -> Cursor fails WrongColumns {
  claim succeeds == (kinds_of(batch) == plan.kinds)
  claim if succeeds {
    identical(result.next_fetch(), Fetch { plan, batch, first_row: 0 })
  }

  if kinds_of(batch) != plan.kinds { fail WrongColumns {} }
  Cursor { plan, batch, next_row: 0, stage: Stage.new() }
}

// Fills records with the next rows, or returns none if there are no more. If there are fewer rows
// than records, the records after them are left alone. A call that fails writes nothing.
pub fn Cursor.fetch(edit self, edit buffer: [u8]) -> Report? fails ShortBuffer {
  spec fetch = (old self).next_fetch()

  claim succeeds == fetch.fits([old buffer])
  claim if fails { buffer == old buffer and @next_row == old @next_row }
  claim fetch.may_change([old buffer], [buffer])
  claim if succeeds {
    fetch.is_done([buffer], result) and @next_row == fetch.first_row + fetch.records()
  }

  check_sizes(@plan, [buffer.size])
  @advance(edit buffer, (job, stage, edit bytes) => store(job, stage, edit bytes), one_buffer)
}

// Like fetch, for bindings that name several buffers.
pub fn Cursor.fetch_many(edit self, edit buffers: [List<u8>]) -> Report? fails ShortBuffer {
  spec fetch = (old self).next_fetch()

  claim succeeds == fetch.fits(old buffers)
  claim if fails { buffers == old buffers and @next_row == old @next_row }
  claim fetch.may_change(old buffers, buffers)
  claim if succeeds {
    fetch.is_done(buffers, result) and @next_row == fetch.first_row + fetch.records()
  }

  check_sizes(@plan, buffers.map(buffer => buffer.size))
  @advance(
    edit buffers,
    (job, stage, edit lists) => store_many(job, stage, edit lists),
    all_buffers,
  )
}

spec fn Cursor.next_fetch(self) -> Fetch {
  Fetch { plan: @plan, batch: @batch, first_row: @next_row }
}

// The buffers must have room for all of the plan's records, even if fewer rows are left. Otherwise
// a short one would only be noticed on the day that a query returned enough rows.
fn check_sizes(plan: Plan, sizes: [Size]) fails ShortBuffer {
  claim succeeds == every step in steps_of(plan) {
    has_room(step.placement.field, sizes)
      and if step.placement.indicator is some(own) { has_room(own, sizes) } else { true }
  }

  for step in steps_of(plan) {
    step.placement.each_region(region => {
      buffer = region.buffer
      size = if buffer < sizes.size { sizes[buffer] } else { 0 }
      if size < region.span.end() {
        fail ShortBuffer { buffer, size, needed: plan.buffer_size(buffer) }
      }
    })
  }
}

// `output` is one buffer's bytes, or several buffers. `view` never runs, and shows it to the claims
// as a list of buffers.
fn Cursor.advance<T>(
  edit self,
  edit output: [T],
  write: fn(Job, Stage, edit [T]),
  view: fn([T]) -> ProofOnly<List<List<u8>>>,
) -> Report? {
  spec fetch = (old self).next_fetch()

  proved require fetch.fits(view(output))
  claim fetch.may_change(view(old output), view(output))
  claim fetch.is_done(view(output), result)

  // Each report takes up where the last left off, and they only stop at the end of the batch.
  claim if result is some(report) {
    report.first_row == old @next_row
      and @next_row == report.first_row + report.statuses.size
      and not report.statuses.is_empty()
  } else {
    @next_row == old @next_row and @next_row == @batch.size
  }

  first_row = @next_row
  count = min(@plan.capacity, @batch.size - first_row)
  if count == 0 { return none }

  var problems = List<Problem>(), done: Size = 0
  while done < count {
    invariant front_between_blocks(done).is_reached(fetch, view(output), problems)

    row = first_row + done
    lanes = Lanes { first: row % page_size, end: min(row % page_size + count - done, page_size) }
    block = Block { first_row: row, first_record: done, lanes }
    page = page_of(@batch, row)
    var lookahead = Lookahead.new(@batch, row + block.size(), steps_of(@plan).size)
    for index, step in steps_of(@plan) {
      invariant front_at(block, index).is_reached(fetch, view(output), problems)

      lookahead.advance()
      job = Job { step, chunk: page[step.column], arena: arena_of(@batch), block }
      proof is_ready(fetch, job, index, view(old output))
      spec before = output
      spec earlier = problems
      @stage.convert(job, edit problems)
      write(job, @stage, edit output)
      proof stays_in_bounds(fetch, job, index, @stage, view(old output), view(before), view(output))
      proof one_more_job(fetch, job, index, @stage, view(before), view(output), earlier, problems)
    }

    done += block.size()
  }

  @next_row += count
  summarize(first_row, count, problems)
}
