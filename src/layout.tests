import ./binding { Indicator }

fn word(offset: Size, stride: Size) -> Binding {
  Binding { column: 0, storage: :int32, offset, stride }
}

fn refusal(bindings: [Binding], capacity: Capacity) -> Text? {
  _ = lay_out(bindings, capacity) catch e { return "{e}" }
  none
}

test "fields may touch, whether they're laid out by row or by column" {
  expect refusal([word(0, 8), word(4, 8)], 100) is none
  expect refusal([word(0, 4), word(400, 4)], 100) is none
}

test "an overlap between different records is refused, and says where it is" {
  expect refusal([word(0, 4), word(400, 4)], 101)
    == "the field of binding 0 in record 100 overlaps the field of binding 1 in record 0"
  expect refusal([word(0, 8), word(5, 8)], 2)
    == "the field of binding 0 in record 1 overlaps the field of binding 1 in record 0"
}

test "a field that's wider than its stride overlaps itself, unless there's one record" {
  stride = each(0, 3)
  expect refusal([word(0, stride)], 1) is none
  expect refusal([word(0, stride)], 2)
    == "the field of binding 0 in record 0 overlaps the field of binding 0 in record 1"
}

test "an indicator has its field's buffer and stride, unless it has its own" {
  field = Binding { ..word(0, 8), buffer: 1 }
  expect refusal([Binding { ..field, indicator: Indicator { offset: 4 } }], 9) is none
  expect refusal([Binding { ..field, indicator: Indicator { offset: 0, buffer: 0 } }], 9) is none
  expect refusal([Binding { ..field, indicator: Indicator { offset: 4, stride: 4 } }], 9)
    == "the field of binding 0 in record 1 overlaps the indicator of binding 0 in record 1"
}

test "an address that no buffer could have is refused" {
  expect lay_out([word(0, 1 << 56)], 1 << 56) fails :too_far(:field(0))
  expect lay_out([word(1 << 56, 4)], 1) fails :too_far(:field(0))
}
