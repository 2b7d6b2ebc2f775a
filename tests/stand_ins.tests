import rowbind { BadBinding, Binding, Indicator, Kind, Plan, StandIn, Storage, Value }

// The indicator comes first, and then the field.
fn bind(storage: Storage, stand_in: Value, offset: Size = 0, stride: Size = 0) -> Binding {
  Binding {
    column: 0,
    storage,
    offset: offset + 4,
    stride: max(stride, 4 + storage.width()),
    indicator: Indicator { offset },
    stand_in: StandIn.of(stand_in),
  }
}

test "a stand-in of another kind is refused, and the refusal names its binding" {
  (kind, storage, stand_in) = each<(Kind, Storage, Value)>(
    (:int, :int32, :text("0")),
    (:date, :unix_days, :int(0)),
    (:decimal(2), :int32, :int(0)),
    (:timestamp, :date, :date(0)),
    (:text, :bytes(4), :bytes("a")),
  )
  bindings = [bind(storage, :null), bind(storage, :null, 10), bind(storage, stand_in, 20)]
  expect Plan.new([kind], bindings, 1) fails :wrong_stand_in(2)
}

expect "{BadBinding.wrong_stand_in(2)}" == "the stand-in of binding 2 isn't of its column's kind"

test "a binding owns its stand-in, so it can still be kept, and be a key" {
  var text = "n/a"
  kept = Frozen.of(bind(:text(8), :text(text)))
  text.clear()
  expect kept.stand_in == StandIn.of(:text("n/a"))
  expect Set.of([0.5, 0.5, 1.5].map(number => bind(:float64, :float(number)))).size == 2
}
