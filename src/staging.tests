import ./batch { Batch, Kind, Value, arena_of, page_of }
import ./binding { Binding, Storage }
import ./plan { Plan, steps_of }

fn doubts_about(kind: Kind, values: [Value], storage: Storage) -> u64 {
  var rows = Batch.new([kind]), stage = Stage.new()
  for value in values { rows.add_row([value]) }
  checked = Plan.new([kind], [Binding { column: 0, storage, offset: 0, stride: 0 }], 1)
  block = Block { first_row: 0, first_record: 0, lanes: Lanes { first: 0, end: values.size } }
  stage.convert_quickly(Job {
    step: steps_of(checked)[0],
    chunk: page_of(rows, 0)[0],
    arena: arena_of(rows),
    block,
  })
}

// A quick form that doubted everything would pass the other tests, and only be slow.
test "everyday values aren't left to the exact forms" {
  expect doubts_about(:int, [:int(-7), :null, :int(1 << 31)], :int32) == 0b100
  expect doubts_about(:int, [:int(-7), :int(1 << 62)], :decimal(2)) == 0b10
  expect doubts_about(:decimal(2), [:decimal(-700), :decimal(0), :decimal(750)], :int8) == 0b100
  expect doubts_about(:float, [:float(19.99), :float(-0.07), :float(0.001)], :decimal(2)) == 0b100
  expect doubts_about(:float, [:float(0.0), :float(4.35), :float(1e39)], :float32) == 0b100
  expect doubts_about(:decimal(2), [:decimal(0), :decimal(-123_456)], :text(12)) == 0
  expect doubts_about(:text, [:text("7"), :text("-2000000000"), :text("")], :int32) == 0b100
  expect doubts_about(:text, [:text("123456.78"), :text("-0.5"), :text("12")], :decimal(2)) == 0
  expect doubts_about(:text, [:text("4.35"), :text("0.12345678901234567")], :float32) == 0
}
