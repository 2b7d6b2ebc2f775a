// Shows that a valid layout keeps any two of its fields and indicators apart.

import ../binding { Binding }
import ../specs/area { field_of, indicator_of, is_layout }

// In a layout, nothing of one binding's record meets anything of another binding or record.
pub proof fn never_meet(bindings: [Binding], records: Int, a: Int, i: Int, b: Int, j: Int) {
  require is_layout(bindings, records), 0 <= a < bindings.size, 0 <= b < bindings.size
  require 0 <= i < records, 0 <= j < records, a != b or i != j
  claim not field_of(bindings[a]).meets(i, field_of(bindings[b]), j)
  claim not field_of(bindings[a]).meets(i, indicator_of(bindings[b]), j)
  claim not indicator_of(bindings[a]).meets(i, field_of(bindings[b]), j)
  claim not indicator_of(bindings[a]).meets(i, indicator_of(bindings[b]), j)

  prove every first in [field_of(bindings[a]), indicator_of(bindings[a])] {
    every second in [field_of(bindings[b]), indicator_of(bindings[b])] {
      first.meets(i, second, j) == second.meets(j, first, i)
    }
  }
}
