// Delivers a batch's rows, one array of records at a time.

import ./batch { Batch, columns_of }
import ./fill { Block, Findings, Job, block_size }
import ./plan { Plan, steps_of }
import ./report { Report, summarize }

pub data WrongColumns {}

WrongColumns is Shown {
  fn text(self) -> Text {
    "the batch doesn't have the columns that the plan was made for"
  }
}

// A buffer that wasn't passed at all counts as having no bytes.
pub data ShortBuffer { buffer: Size, size: Size, needed: Size }

ShortBuffer is Shown {
  fn text(self) -> Text { "buffer {@buffer} has {@size} bytes, and needs {@needed}" }
}

pub type Cursor { plan: read Plan, batch: read Batch, pub readonly next_row: Size }
  where next_row <= batch.size

pub fn Cursor.new(plan: Plan, batch: Batch) -> Cursor fails WrongColumns {
  if columns_of(batch).map(column => column.kind) != plan.kinds { fail WrongColumns {} }
  Cursor { plan, batch, next_row: 0 }
}

// Fills records with the next rows, or returns none if there are no more. If there are fewer rows
// than records, the records after them are left alone. A call that fails writes nothing.
pub fn Cursor.fetch(edit self, edit buffer: [u8]) -> Report? fails ShortBuffer {
  claim if fails { buffer == old buffer and @next_row == old @next_row }

  check_sizes(@plan, [buffer.size])
  @advance((job, edit findings) => job.run(edit buffer, edit findings))
}

// Like fetch, for bindings that name several buffers.
pub fn Cursor.fetch_many(edit self, edit buffers: [List<u8>]) -> Report? fails ShortBuffer {
  claim if fails { buffers == old buffers and @next_row == old @next_row }

  check_sizes(@plan, buffers.map(buffer => buffer.size))
  @advance((job, edit findings) => job.run(edit buffers[job.step.region.buffer], edit findings))
}

// The buffers must have room for all of the plan's records, even if fewer rows are left. Otherwise
// a short one would only be noticed on the day that a query returned enough rows.
fn check_sizes(plan: Plan, sizes: [Size]) fails ShortBuffer {
  for step in steps_of(plan) {
    buffer = step.region.buffer
    size = if buffer < sizes.size { sizes[buffer] } else { 0 }
    if size < step.region.span.end() {
      fail ShortBuffer { buffer, size, needed: plan.buffer_size(buffer) }
    }
  }
}

fn Cursor.advance(edit self, run: fn(Job, edit Findings)) -> Report? {
  first_row = @next_row
  count = min(@plan.capacity, @batch.size - first_row)
  if count == 0 { return none }

  var findings = Findings.new()
  for first_record in 0..count by block_size {
    block = Block {
      first_row: first_row + first_record,
      first_record,
      size: min(block_size, count - first_record),
    }

    for step in steps_of(@plan) {
      run(Job { step, column: columns_of(@batch)[step.column], block }, edit findings)
    }
  }

  @next_row += count
  summarize(first_row, count, take findings.problems)
}
