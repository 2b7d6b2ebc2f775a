// Checks a list of bindings once, and turns it into the steps that each fetch runs.

import ./batch { Kind }
import ./binding { BadBinding, Binding, IndicatorStorage }
import ./conversion { Conversion, choose }
import ./layout { Capacity, Region, are_disjoint, lay_out }

pub type Action = convert(Conversion) | indicate

// Writes one region. A binding's `indicate` step comes directly after its `convert` step.
pub data Step {
  region: Region,
  action: Action,
  binding: Size,
  column: Size,
  indicator: IndicatorStorage?,
}

pub type Plan { pub readonly kinds: List<Kind>, pub readonly capacity: Capacity, steps: List<Step> }
  // No byte belongs to two fields or indicators, in the same record or in different ones.
  claim are_disjoint(@steps.map(step => step.region))

// Checks bindings for results that have these kinds of column, and arrays of `capacity` records.
// A column may be bound more than once, or not at all.
pub fn Plan.new(kinds: [Kind], bindings: [Binding], capacity: Capacity) -> Plan fails BadBinding {
  regions = lay_out(bindings, capacity)
  var steps = List<Step>()
  for index, region in regions {
    invariant steps.map(step => step.region) == regions[..index]

    steps.push(step_for(region, kinds, bindings))
  }

  Plan { kinds, capacity, steps }
}

// The number of bytes that a buffer must have. It ends at the last bound byte of the last record.
pub fn Plan.buffer_size(self, buffer: Size = 0) -> Size {
  var size: Size = 0
  for step in @steps {
    if step.region.buffer == buffer { size = max(size, step.region.span.end()) }
  }

  size
}

// Whether a byte belongs to a field or an indicator in one of the first few records.
pub spec fn Plan.binds(self, buffer: Int, at: Int, records: Int) -> Bool {
  any step in @steps {
    step.region.buffer == buffer and step.region.span.has(at, records)
  }
}

// This isn't a method, so that the package's users don't get it along with Plan.
pub fn steps_of(plan: Plan) -> [Step] { plan.steps }

fn step_for(region: Region, kinds: [Kind], bindings: [Binding]) -> Step fails BadBinding {
  binding = region.target.binding()
  Binding { column, storage, indicator, .. } = bindings[binding]
  kind = kinds.get(column) else fail :no_such_column(binding)
  action: Action = match region.target {
    :field(_) => :convert(choose(kind, storage) else fail :no_conversion(binding))
    :indicator(_) => :indicate
  }

  Step { region, action, binding, column, indicator: indicator?.storage }
}
