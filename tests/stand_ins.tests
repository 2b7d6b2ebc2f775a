import rowbind { BadBinding, Binding, Indicator, Kind, Plan, StandIn, Storage, Trouble, Value }

// The indicator comes first, and then the field.
fn bind(storage: Storage, stand_in: Value, offset: Size = 0, stride: Size = 0) -> Binding {
  Binding {
    column: 0,
    storage,
    offset: offset + 4,
    stride: max(stride, 4 + storage.width()),
    indicator: Indicator { offset },
    stand_in: StandIn.of(stand_in),
  }
}

test "a stand-in of another kind is refused, and the refusal names its binding" {
  (kind, storage, stand_in) = each<(Kind, Storage, Value)>(
    (:int, :int32, :text("0")),
    (:date, :unix_days, :int(0)),
    (:decimal(2), :int32, :int(0)),
    (:timestamp, :date, :date(0)),
    (:text, :bytes(4), :bytes("a")),
  )
  bindings = [bind(storage, :null), bind(storage, :null, 10), bind(storage, stand_in, 20)]
  expect Plan.new([kind], bindings, 1) fails :wrong_stand_in(2)
}

expect "{BadBinding.wrong_stand_in(2)}" == "the stand-in of binding 2 isn't of its column's kind"

test "a stand-in that doesn't fit is refused, with the problem that the value would have had" {
  (kind, storage, stand_in, trouble) = each<(Kind, Storage, Value, Trouble)>(
    (:int, :int16, :int(70_000), :out_of_range),
    (:int, :uint8, :int(-1), :out_of_range),
    (:int, :text(2), :int(999), :out_of_range),
    (:decimal(2), :int32, :decimal(1999), :inexact),
    (:float, :float32, :float(1e39), :out_of_range),
    (:text, :uint8, :text("n/a"), :not_a_number),
    (:text, :c_text(3), :text("n/a"), :shortened(2, 3)),
    (:text, :c_text(8), :text("n\0a"), :zero_byte(3)),
    (:bytes, :bytes(2), :bytes("n/a"), :shortened(2, 3)),
    (:text, :date, :text("0000-00-00"), :not_a_date),
    (:date, :unix_time(9), :date(2_932_896), :date_out_of_range),
    (:timestamp, :date, :timestamp(1), :inexact_time),
  )
  bindings = [bind(storage, :null), bind(storage, stand_in, 20)]
  expect Plan.new([kind], bindings, 1) fails :unfit_stand_in(1, trouble)
}

expect "{BadBinding.unfit_stand_in(1, :shortened(2, 3))}"
  == "the stand-in of binding 1 can't be stored: only 2 of 3 bytes fit"

test "checking a stand-in needs no memory for its field" {
  expect Plan.new([:text], [bind(:text(1 << 50), :text("n/a"))], 1).buffer_size() == 4 + (1 << 50)
}

test "a binding owns its stand-in, so it can still be kept, and be a key" {
  var text = "n/a"
  kept = Frozen.of(bind(:text(8), :text(text)))
  text.clear()
  expect kept.stand_in == StandIn.of(:text("n/a"))
  expect Set.of([0.5, 0.5, 1.5].map(number => bind(:float64, :float(number)))).size == 2
}
