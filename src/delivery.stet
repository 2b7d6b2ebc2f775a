// Says what a fetch has to do, in the terms of the caller's bindings and rows. None of this runs.

import ./area { field_of, indicator_of }
import ./batch { Batch }
import ./plan { Plan, bindings_of }

// A fetch that's about to begin at this row.
pub spec data Fetch { plan: Plan, batch: Batch, first_row: Int }

// How many records it has rows for.
pub spec fn Fetch.records(self) -> Int { min(@plan.capacity, @batch.size - @first_row) }

// Whether the buffers have room for all of the plan's records.
pub spec fn Fetch.fits(self, buffers: [List<u8>]) -> Bool {
  every binding in bindings_of(@plan) {
    field_of(binding).fits(buffers, @plan.capacity)
      and indicator_of(binding).fits(buffers, @plan.capacity)
  }
}

// It may only change bound bytes, and only in the records that it has rows for.
pub spec fn Fetch.may_change(self, before: [List<u8>], after: [List<u8>]) -> Bool {
  after.size == before.size and every buffer in 0..before.size {
    after[buffer].size == before[buffer].size and every at in 0..before[buffer].size {
      after[buffer][at] == before[buffer][at] or @binds(buffer, at)
    }
  }
}

pub spec fn Fetch.binds(self, buffer: Int, at: Int) -> Bool {
  opaque

  any binding in bindings_of(@plan) {
    field_of(binding).has(buffer, at, @records())
      or indicator_of(binding).has(buffer, at, @records())
  }
}
