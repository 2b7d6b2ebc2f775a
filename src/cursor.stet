// Delivers a batch's rows, one array of records at a time.

import ./batch { Batch, arena_of, kinds_of, page_of, page_size }
import ./fill { store, store_many }
import ./lanes { Lanes }
import ./lookahead { Lookahead }
import ./plan { Plan, steps_of }
import ./report { Problem, Report, summarize }
import ./staging { Block, Job, Stage }

pub data WrongColumns {}

WrongColumns is Shown {
  fn text(self) -> Text {
    "the batch doesn't have the columns that the plan was made for"
  }
}

// A buffer that wasn't passed at all counts as having no bytes.
pub data ShortBuffer { buffer: Size, size: Size, needed: Size }

ShortBuffer is Shown {
  fn text(self) -> Text { "buffer {@buffer} has {@size} bytes, and needs {@needed}" }
}

pub type Cursor { plan: read Plan, batch: read Batch, pub readonly next_row: Size, stage: Stage }
  where next_row <= batch.size
  claim kinds_of(@batch) == @plan.kinds

pub fn Cursor.new(plan: Plan, batch: Batch) -> Cursor fails WrongColumns {
  if kinds_of(batch) != plan.kinds { fail WrongColumns {} }
  Cursor { plan, batch, next_row: 0, stage: Stage.new() }
}

// Fills records with the next rows, or returns none if there are no more. If there are fewer rows
// than records, the records after them are left alone. A call that fails writes nothing.
pub fn Cursor.fetch(edit self, edit buffer: [u8]) -> Report? fails ShortBuffer {
  claim if fails { buffer == old buffer and @next_row == old @next_row }
  claim (old self).may_change(0, old buffer, buffer)

  check_sizes(@plan, [buffer.size])
  proof @plan.binds_steps(min(@plan.capacity, @batch.size - @next_row))
  @advance((job, stage) => store(job, stage, edit buffer))
}

// Like fetch, for bindings that name several buffers.
pub fn Cursor.fetch_many(edit self, edit buffers: [List<u8>]) -> Report? fails ShortBuffer {
  claim if fails { buffers == old buffers and @next_row == old @next_row }
  claim (old self).may_change_all(old buffers, buffers)

  check_sizes(@plan, buffers.map(buffer => buffer.size))
  proof @plan.binds_steps(min(@plan.capacity, @batch.size - @next_row))
  @advance((job, stage) => {
    invariant (old self).may_change_all(old buffers, buffers)

    store_many(job, stage, edit buffers)
  })
}

// The next fetch may only change bound bytes, and only in the records that it has rows for.
spec fn Cursor.may_change(self, buffer: Int, before: [u8], after: [u8]) -> Bool {
  records = min(@plan.capacity, @batch.size - @next_row)
  after.size == before.size
    and every at in 0..before.size { after[at] == before[at] or @plan.binds(buffer, at, records) }
}

spec fn Cursor.may_change_all(self, before: [List<u8>], after: [List<u8>]) -> Bool {
  after.size == before.size
    and every buffer in 0..before.size { @may_change(buffer, before[buffer], after[buffer]) }
}

// The buffers must have room for all of the plan's records, even if fewer rows are left. Otherwise
// a short one would only be noticed on the day that a query returned enough rows.
fn check_sizes(plan: Plan, sizes: [Size]) fails ShortBuffer {
  claim if succeeds {
    every step in steps_of(plan) {
      step.placement.field.buffer < sizes.size
        and if step.placement.indicator is some(own) { own.buffer < sizes.size } else { true }
    }
  }

  for step in steps_of(plan) {
    step.placement.each_region(region => {
      buffer = region.buffer
      size = if buffer < sizes.size { sizes[buffer] } else { 0 }
      if size < region.span.end() {
        fail ShortBuffer { buffer, size, needed: plan.buffer_size(buffer) }
      }
    })
  }
}

fn Cursor.advance(edit self, write: fn(Job, Stage)) -> Report? {
  // Each report takes up where the last left off, and they only stop at the end of the batch.
  claim if result is some(report) {
    report.first_row == old @next_row
      and @next_row == report.first_row + report.statuses.size
      and not report.statuses.is_empty()
  } else {
    @next_row == old @next_row and @next_row == @batch.size
  }

  first_row = @next_row
  count = min(@plan.capacity, @batch.size - first_row)
  if count == 0 { return none }

  var problems = List<Problem>(), done: Size = 0
  while done < count {
    row = first_row + done
    lanes = Lanes { first: row % page_size, end: min(row % page_size + count - done, page_size) }
    block = Block { first_row: row, first_record: done, lanes }
    page = page_of(@batch, row)
    var lookahead = Lookahead.new(@batch, row + block.size(), steps_of(@plan).size)
    for step in steps_of(@plan) {
      lookahead.advance()
      job = Job { step, chunk: page[step.column], arena: arena_of(@batch), block }
      prove step.converts(page[step.column].kind)
      prove every lane in lanes.first..lanes.end {
        page[step.column].is_backed(lane, arena_of(@batch))
      }

      @stage.convert(job, edit problems)
      write(job, @stage)
    }

    done += block.size()
  }

  @next_row += count
  summarize(first_row, count, problems)
}
