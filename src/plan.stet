// Checks a list of bindings once, and turns it into the steps that each fetch runs.

import ./batch { Kind, can_hold, datum_for }
import ./binding { BadBinding, Binding, Storage }
import ./conversion { Conversion, choose }
import ./layout { Capacity, Placement, lay_out }
import ./specs/area { field_of, indicator_of, is_layout }
import ./specs/outcome { is_unfit }
import ./specs/rules { can_bind, has_right_kind, max_length_of }
import ./staging { ConvertedStandIn, convert_stand_in }

// Delivers one binding.
pub data Step {
  placement: Placement,
  conversion: Conversion,
  // The binding's position in the caller's list.
  index: Size,
  column: Size,
  // The longest length that its indicator can hold.
  max_length: Int,
  stand_in: ConvertedStandIn? = none,
}

// Whether the step delivers the binding's column where and how the binding says.
pub spec fn Step.follows(self, binding: Binding, kinds: [Kind], capacity: Int) -> Bool {
  @placement.follows(binding, capacity)
    and @column == binding.column
    and @column < kinds.size
    and @conversion.suits(kinds[@column], binding.storage)
    and @max_length == max_length_of(binding)
    and @has_stand_in_of(binding, kinds[@column])
}

pub spec fn Step.has_stand_in_of(self, binding: Binding, kind: Kind) -> Bool {
  own = binding.stand_in else return @stand_in is none
  can_hold(kind, own.value())
    and @stand_in is some(converted)
    and converted.is_for(self, datum_for(own.value()))
}

// Whether the step's conversion is one for this kind of column.
pub spec fn Step.converts(self, kind: Kind) -> Bool {
  opaque

  @max_length >= 0 and any storage: Storage { @conversion.suits(kind, storage) }
}

pub type Plan {
  pub readonly kinds: List<Kind>,
  pub readonly capacity: Capacity,
  steps: List<Step>,
  // What the caller asked for.
  bindings: ProofOnly<List<Binding>>,
}
  // No byte belongs to two fields or indicators, in the same record or in different ones.
  claim is_layout(@bindings, @capacity)
  // There's a step for each binding, in order.
  claim @steps.size == @bindings.size and every index, step in @steps {
    step.index == index and step.follows(@bindings[index], @kinds, @capacity)
  }

// Checks bindings for results that have these kinds of column, and arrays of `capacity` records.
// A column may be bound more than once, or not at all.
pub fn Plan.new(kinds: [Kind], bindings: [Binding], capacity: Capacity) -> Plan fails BadBinding {
  spec is_valid = is_layout(bindings, capacity) and every binding in bindings {
    binding.column < kinds.size
      and can_bind(kinds[binding.column], binding.storage)
      and has_right_kind(binding, kinds[binding.column])
  }

  claim if succeeds { is_valid }

  // Valid bindings are only refused for a stand-in that doesn't fit.
  claim if fails BadBinding(why) {
    if why is :unfit_stand_in(index, trouble) {
      index < bindings.size
        and bindings[index].column < kinds.size
        and is_unfit(bindings[index], kinds[bindings[index].column], trouble)
    } else {
      not is_valid
    }
  }

  claim if succeeds {
    result.bindings == bindings and result.kinds == kinds and result.capacity == capacity
  }

  placements = lay_out(bindings, capacity)
  var steps = List<Step>()
  for index, placement in placements { steps.push(step_for(placement, kinds, bindings[index])) }

  Plan { kinds, capacity, steps, bindings: proof_only(bindings) }
}

// The number of bytes that a buffer must have. It ends at the last bound byte of the last record.
pub fn Plan.buffer_size(self, buffer: Size = 0) -> Size {
  claim every binding in @bindings {
    every area in [field_of(binding), indicator_of(binding)] {
      area.buffer != buffer or area.end(@capacity - 1) <= result
    }
  }

  var size: Size = 0
  for step in @steps {
    step.placement.each_region(region => {
      if region.buffer == buffer { size = max(size, region.span.end()) }
    })
  }

  size
}

// These aren't methods, so that the package's users don't get them along with Plan.
pub fn steps_of(plan: Plan) -> [Step] { plan.steps }
pub spec fn bindings_of(plan: Plan) -> [Binding] { plan.bindings }

fn step_for(placement: Placement, kinds: [Kind], binding: Binding) -> Step fails BadBinding {
  proved require placement.field.span.width == binding.storage.width()

  index = placement.field.target.binding()
  Binding { column, storage, indicator, .. } = binding
  kind = kinds.get(column) else fail :no_such_column(index)
  conversion = choose(kind, storage) else fail :no_conversion(index)
  max_length = indicator?.storage.max_length else Int.max_value()
  step = Step { placement, conversion, index, column, max_length }
  Step { ..step, stand_in: convert_stand_in(step, kind, binding) }
}
