// Says what a fetch has to do, in the terms of the caller's bindings and rows. None of this runs.

import ../batch { Batch, datum_at }
import ../plan { Plan, bindings_of }
import ../report { Problem, Report, Trouble }
import ./area { field_of, indicator_of }
import ./outcome { Outcome }

// A fetch that's about to begin at this row.
pub spec data Fetch { plan: Plan, batch: Batch, first_row: Int }

// How many records it has rows for.
pub spec fn Fetch.records(self) -> Int { min(@plan.capacity, @batch.size - @first_row) }

// Whether the buffers have room for all of the plan's records.
pub spec fn Fetch.fits(self, buffers: [List<u8>]) -> Bool {
  every binding in bindings_of(@plan) {
    field_of(binding).fits(buffers, @plan.capacity)
      and indicator_of(binding).fits(buffers, @plan.capacity)
  }
}

// It may only change bound bytes, and only in the records that it has rows for.
pub spec fn Fetch.may_change(self, before: [List<u8>], after: [List<u8>]) -> Bool {
  after.size == before.size and every buffer in 0..before.size {
    after[buffer].size == before[buffer].size and every at in 0..before[buffer].size {
      after[buffer][at] == before[buffer][at] or @binds(buffer, at)
    }
  }
}

pub spec fn Fetch.binds(self, buffer: Int, at: Int) -> Bool {
  opaque

  any binding in bindings_of(@plan) {
    field_of(binding).has(buffer, at, @records())
      or indicator_of(binding).has(buffer, at, @records())
  }
}

// Whether the report is for the next rows, and every field of their records has been delivered.
pub spec fn Fetch.is_done(self, buffers: [List<u8>], report: Report?) -> Bool {
  found = report else return @records() == 0
  found.first_row == @first_row
    and found.statuses.size == @records()
    and @records() > 0
    and found.has_true_statuses()
    and (every problem in found.problems { @is_true(buffers, problem) })
    and every record in 0..@records() {
      every index in 0..bindings_of(@plan).size {
        @accounts_for(buffers, record, index, found.problems)
      }
    }
}

// Whether a problem names one of the fetch's fields, and that field really had this trouble.
pub spec fn Fetch.is_true(self, buffers: [List<u8>], problem: Problem) -> Bool {
  problem.record < @records()
    and problem.row == @first_row + problem.record
    and bindings_of(@plan).get(problem.binding)?.column == problem.column
    and @has_delivered(buffers, problem.record, problem.binding, problem.trouble)
}

// Whether a field was delivered with no trouble, or else has a problem.
pub spec fn Fetch.accounts_for(
  self,
  buffers: [List<u8>],
  record: Int,
  index: Int,
  problems: [Problem],
) -> Bool {
  @has_delivered(buffers, record, index, none)
    or any problem in problems { problem.record == record and problem.binding == index }
}

pub spec fn Fetch.has_delivered(
  self,
  buffers: [List<u8>],
  record: Int,
  index: Int,
  trouble: Trouble?,
) -> Bool {
  opaque

  binding = bindings_of(@plan).get(index) else return false
  kind = @plan.kinds.get(binding.column) else return false
  outcome = Outcome {
    binding,
    field: field_of(binding).bytes(buffers, record),
    indicator: indicator_of(binding).bytes(buffers, record),
    trouble,
  }

  outcome.is_for(kind, datum_at(@batch, @first_row + record, binding.column))
}
