import ./binding { Indicator }

const id = Binding { column: 0, storage: :int32, offset: 0, stride: 16 }

test "a binding needs a column that can be converted to its storage" {
  second = Binding { ..id, column: 1, offset: 4 }
  expect Plan.new([:int], [id, second], 5) fails :no_such_column(1)
  expect Plan.new([:int, :bytes], [id, second], 5) fails :no_conversion(1)
}

test "there's no plan for bindings that overlap" {
  expect Plan.new([:int], [id, Binding { ..id, offset: 19 }], 2) fails :overlap(_)
}

test "each buffer ends at its last bound byte" {
  indicator = Indicator { offset: 6, storage: :int16, stride: 2, buffer: 2 }
  plan = Plan.new([:int], [Binding { ..id, offset: 8, indicator }, id], 3)
  expect [0, 1, 2].map(buffer => plan.buffer_size(buffer)) == [44, 0, 12]
}
