import rowbind {
  BadBinding, Batch, Binding, Cursor, Indicator, Kind, Pieces, Plan, Problem, StandIn, Storage,
  Trouble, Value,
}
import ./helpers {
  Delivered, batch_of, bind, deliver_all, expect_same_as_plain, fetch_column, padded, read_back,
  rejected, stored, stored_int, stored_text, untouched,
}

fn null_with(field: [u8]) -> Delivered { Delivered { field, indicator: -1, trouble: none } }

test "each binding of a column has its own stand-in, or none" {
  bindings = [
    bind(:date, :date(2_932_896), offset: 0, stride: 40),
    bind(:c_text(11), :date(-719_162), offset: 12, stride: 40),
    bind(:unix_days, :null, offset: 28, stride: 40),
  ]
  (buffer, report) = fetch_column(:date, [:date(19_782), :null], bindings)
  expect bindings.map(binding => read_back(buffer, report, binding, 0)) == [
    stored([0xe8, 0x07, 2, 0, 29, 0]),
    stored_text("2024-02-29", 11),
    stored_int(19_782, :unix_days),
  ]
  expect bindings.map(binding => read_back(buffer, report, binding, 1)) == [
    null_with([0x0f, 0x27, 0x0c, 0, 0x1f, 0]),
    null_with(padded("0001-01-01", 11)),
    null_with([0; 4]),
  ]
  expect report.statuses == [:ok, :ok]
}

test "a zero and a number that fails don't get the stand-in" {
  binding = bind(:int16, :int(-1))
  (buffer, report) = fetch_column(:int, [:int(7), :null, :int(0), :int(70_000)], [binding])
  expect List.filled_by(4, record => read_back(buffer, report, binding, record))
    == [stored([7, 0]), null_with([0xff, 0xff]), stored([0, 0]), rejected(:out_of_range, :int16)]
  expect report.statuses == [:ok, :ok, :ok, :failed] and report.problems.size == 1
}

test "a stand-in leaves nothing of the row before, and an empty text doesn't get it" {
  binding = bind(:c_text(8), :text("n/a"))
  plan = Plan.new([:text], [binding], 1)
  batch = batch_of(:text, [:text("Bartholomew"), :null, :text("")])
  var cursor = Cursor.new(plan, batch), buffer = [untouched; 12], found = List<Delivered>()
  while cursor.fetch(edit buffer) is some(report) {
    found.push(read_back(buffer, report, binding, 0))
  }

  expect found == [
    Delivered { field: padded("Barthol", 8), indicator: 11, trouble: :shortened(7, 11) },
    null_with(padded("n/a", 8)),
    stored_text("", 8),
  ]
  expect Pieces.open(batch, 1, 0) is none
}

test "a stand-in is converted as a value of its column would be" {
  (kind, stand_in, storage, field) = each<(Kind, Value, Storage, List<u8>)>(
    (:decimal(2), :decimal(1999), :decimal(4), stored_int(199_900, :int64).field),
    (:decimal(2), :decimal(1999), :text(8), padded("19.99", 8)),
    (:decimal(2), :decimal(1999), :float64, stored(F64(19.99).bits().le_bytes()).field),
    (:text, :text("1970-01-02"), :unix_days, [1, 0, 0, 0]),
    (:text, :text("250"), :uint8, [250]),
  )
  expect deliver_all(kind, [:null], storage, stand_in) == [null_with(field)]
}

test "stand-ins reach across pages and buffers, and no further than the rows" {
  var batch = Batch.new([:int, :text])
  for row in 0..200 {
    batch.add_row(if row % 3 == 0 { [:null, :null] } else { [:int(row), :text("x")] })
  }

  marks = "?".repeat(60)
  number = bind(:int64, :int(999))
  text = Binding { ..bind(:text(100), :text(marks)), column: 1, buffer: 1 }
  plan = Plan.new([:int, :text], [number, text], 150)
  var cursor = Cursor.new(plan, batch)
  var buffers = List.filled_by(2, buffer => List.filled(plan.buffer_size(buffer), untouched))
  for first_row in [0, 150] {
    report = try cursor.fetch_many(edit buffers)
    for record in 0..150 {
      // The second fetch has only 50 rows, and the first one's are left in the other records.
      row = if record < 50 { first_row + record } else { record }
      expect read_back(buffers[0], report, number, record)
        == if row % 3 == 0 { null_with(u64(999).le_bytes()) } else { stored_int(row, :int64) }
      expect read_back(buffers[1], report, text, record)
        == if row % 3 == 0 { null_with(padded(marks, 100)) } else { stored_text("x", 100) }
    }
  }
}

test "a text's stand-in may be empty or fill its field, at every width" {
  width = each(1..=200)
  text = "a\0é😀".repeat(30).first_bytes(each(0, width / 2, width))
  rows: List<List<Value>> = [[:null], [:text(text)], [:text("Ann")], [:null], [:text("")]]
  expect_same_as_plain([:text], rows, [bind(:text(width), :text(text))], 3, [0])
}

test "a stand-in may be a date or a timestamp in any storage that holds one" {
  (kind, value) = each<(Kind, Value)>(
    (:date, :date(-1)),
    (:timestamp, :timestamp(-86_400_000_000)),
    (:text, :text(" 9999-12-31T00:00:00 ")),
  )
  storage = each<Storage>(:date, :timestamp, :unix_days, :unix_time(3), :c_text(27), :text(40))
  expect_same_as_plain([kind], [[:null], [value], [:null]], [bind(storage, value)], 2, [0])
}

test "a timestamp's stand-in keeps all of its text" {
  expect deliver_all(:timestamp, [:null], :c_text(27), stand_in: :timestamp(-1))
    == [null_with(padded("1969-12-31 23:59:59.999999", 27))]
}

test "a stand-in of null is the same as none" {
  expect StandIn.of(:null) is none
  expect deliver_all(:int, [:null], :int32, stand_in: :null) == [null_with([0; 4])]
}

test "a time that's just out of range doesn't get the stand-in" {
  texts: List<Value> = [
    :text("2262-04-11 23:47:16.8547758071"),
    :text("1677-09-21 00:12:43.1452241919"),
  ]
  stand_in = each<Value>(:null, :text("1970-01-02"))
  expect deliver_all(:text, texts, :unix_time(9), stand_in)
    == List.filled(2, rejected(:date_out_of_range, :unix_time(9)))
}

test "with no indicator, a null gets the stand-in and still fails its row" {
  binding = Binding { column: 0, storage: :uint8, offset: 0, stride: 1, stand_in: :int(9) }
  (buffer, report) = fetch_column(:int, [:int(9), :null], [binding])
  expect buffer == [9, 9] and report.statuses == [:ok, :failed]
  expect report.problems
    == [Problem { row: 1, column: 0, record: 1, binding: 0, trouble: :null_without_indicator }]
}

test "with no indicator, a null fails its row even if its stand-in looks like a marker" {
  binding = Binding { column: 0, storage: :int16, offset: 0, stride: 2, stand_in: :int(-1) }
  (buffer, report) = fetch_column(:int, [:null], [binding])
  expect buffer == [0xff, 0xff] and report.statuses == [:failed]
  expect report.problems.map(problem => problem.trouble) == [:null_without_indicator]
}

test "a stand-in may be longer than its indicator could say" {
  long = "?".repeat(each(0x8000, 0xfffe, 0xffff, 0x10001))
  indicator = Indicator { offset: 2, storage: :int16 }
  binding = Binding { ..bind(:text(70_000), :text(long)), indicator }
  (buffer, report) = fetch_column(:text, [:null], [binding])
  expect buffer[2..4] == [0xff, 0xff] and buffer[4..] == padded(long, 70_000)
  expect report.statuses == [:ok]
}

test "a stand-in of another kind is refused, and the refusal names its binding" {
  (kind, storage, stand_in) = each<(Kind, Storage, Value)>(
    (:int, :int32, :text("0")),
    (:date, :unix_days, :int(0)),
    (:decimal(2), :int32, :int(0)),
    (:timestamp, :date, :date(0)),
    (:text, :bytes(4), :bytes("a")),
  )
  bindings = [bind(storage, :null), bind(storage, :null, 10), bind(storage, stand_in, 20)]
  expect Plan.new([kind], bindings, 1) fails :wrong_stand_in(2)
}

expect "{BadBinding.wrong_stand_in(2)}" == "the stand-in of binding 2 isn't of its column's kind"

test "a stand-in that doesn't fit is refused, with the problem that the value would have had" {
  (kind, storage, stand_in, trouble) = each<(Kind, Storage, Value, Trouble)>(
    (:int, :int16, :int(70_000), :out_of_range),
    (:int, :uint8, :int(-1), :out_of_range),
    (:int, :text(2), :int(999), :out_of_range),
    (:decimal(2), :int32, :decimal(1999), :inexact),
    (:float, :float32, :float(1e39), :out_of_range),
    (:text, :uint8, :text("n/a"), :not_a_number),
    (:text, :c_text(3), :text("n/a"), :shortened(2, 3)),
    (:text, :c_text(4), :text("unknown"), :shortened(3, 7)),
    (:text, :c_text(8), :text("n\0a"), :zero_byte(3)),
    (:bytes, :bytes(2), :bytes("n/a"), :shortened(2, 3)),
    (:text, :date, :text("0000-00-00"), :not_a_date),
    (:date, :unix_time(9), :date(2_932_896), :date_out_of_range),
    (:timestamp, :date, :timestamp(1), :inexact_time),
  )
  bindings = [bind(storage, :null), bind(storage, stand_in, 20)]
  expect Plan.new([kind], bindings, 1) fails :unfit_stand_in(1, trouble)
}

expect "{BadBinding.unfit_stand_in(1, :shortened(2, 3))}"
  == "the stand-in of binding 1 can't be stored: only 2 of 3 bytes fit"

test "checking a stand-in needs no memory for its field" {
  expect Plan.new([:text], [bind(:text(1 << 50), :text("n/a"))], 1).buffer_size() == 4 + (1 << 50)
}

test "a binding owns its stand-in, so it can still be kept, and be a key" {
  var text = "n/a"
  kept = Frozen.of(bind(:text(8), :text(text)))
  text.clear()
  expect kept.stand_in == StandIn.of(:text("n/a"))
  expect Set.of([0.5, 0.5, 1.5].map(number => bind(:float64, :float(number)))).size == 2
}
