import rowbind { Binding, Cursor, Indicator, IndicatorStorage, Plan, Storage, Value }
import ./helpers { Delivered, batch_of, deliver, expect_same_as_plain, stored_text, untouched }

fn text(value: Str, storage: Storage) -> Delivered { deliver(:text, :text(value), storage) }

fn cut(field: Str, kept: Size, length: Size) -> Delivered {
  Delivered { field: field.bytes, indicator: length, trouble: :shortened(kept, length) }
}

test "text is padded with zeros, or shortened with its full length" {
  expect text("Al", :text(4)) == stored_text("Al", 4)
  expect text("Alma", :text(4)) == stored_text("Alma", 4)
  expect text("Almas", :text(4)) == cut("Alma", 4, 5)
}

test "C text always ends in a zero" {
  expect text("Ann", :c_text(4)) == stored_text("Ann", 4)
  expect text("Anna", :c_text(4)) == cut("Ann\0", 3, 4)
  expect text("A", :c_text(1)) == cut("\0", 0, 1)
}

test "empty text isn't null" {
  expect text("", :text(2)) == stored_text("", 2)
  expect deliver(:text, :null, :text(2))
    == Delivered { field: [0, 0], indicator: -1, trouble: none }
}

test "text is cut between characters, and bytes are cut anywhere" {
  expect text("Zoë", :text(3)) == cut("Zo\0", 2, 4)
  expect text("😀", :text(3)) == cut("\0\0\0", 0, 4)
  expect text("Zoë", :bytes(3)) == cut("Zo\0", 2, 4)
  expect deliver(:bytes, :bytes([0xc3, 0xab]), :bytes(1)).trouble == :shortened(1, 2)
}

test "bytes can't be bound as text, since they may not be UTF-8" {
  storage = each(Storage.text(4), Storage.c_text(4))
  expect deliver(:bytes, :bytes([]), storage) fails rowbind.BadBinding.no_conversion(0)
}

test "the full length is reported even with no indicator" {
  plan = Plan.new([:text], [Binding { column: 0, storage: :text(2), offset: 0, stride: 2 }], 2)
  batch = batch_of(:text, [:text("Bo"), :text("Beatrix")])
  var cursor = Cursor.new(plan, batch), buffer = [untouched; 4]
  report = try cursor.fetch(edit buffer)
  expect report.statuses == [:ok, :shortened]
  expect report.problems.map(problem => problem.trouble) == [:shortened(2, 7)]
}

test "a length that its indicator can't hold is an error, and never wraps into a marker" {
  indicator = Indicator { offset: 1, storage: :int16 }
  binding = Binding { column: 0, storage: :text(1), offset: 0, stride: 3, indicator }
  plan = Plan.new([:text], [binding], 3)
  long = "a".repeat(65_535)
  batch = batch_of(:text, [:text(long[..32_767]), :text(long[..32_768]), :text(long)])
  var cursor = Cursor.new(plan, batch), buffer = [untouched; 9]
  report = try cursor.fetch(edit buffer)
  expect buffer == ['a', 0xff, 0x7f, 0, 0xfe, 0xff, 0, 0xfe, 0xff]
  expect report.problems.map(problem => problem.trouble)
    == [:shortened(1, 32_767), :length_too_large(32_768), :length_too_large(65_535)]
}

test "a field never shows the next value's bytes, at any width" {
  source = List.filled_by(200, index => u8(index + 1))
  width = each(1..=200)
  rows = [0, 1, width / 2, width - 1, width, 200].map(
    size => List.filled(1, Value.bytes(source[..size]))
  )
  indicator = each(none, some(Indicator { offset: width + 1 }))
  binding = Binding { column: 0, storage: :bytes(width), offset: 0, stride: width + 6, indicator }
  expect_same_as_plain([:bytes], rows, [binding], rows.size, [0])
}

test "a value of 64 KB or more fits a field that's wide enough" {
  long = "a".repeat(each(65_534, 65_535, 65_536))
  expect text(long, :c_text(long.size + 1)) == stored_text(long, long.size + 1)
  expect text(long, :c_text(long.size)) == cut("{long[1..]}\0", long.size - 1, long.size)
}

test "a length is too large for its indicator whether or not the value fits its field" {
  long = "a".repeat(65_536)
  rows = [5, 32_767, 32_768, 40_000, 65_534, 65_535, 65_536].map(
    size => List.filled(1, Value.text(long[..size]))
  )
  storage = each(Storage.text(9), Storage.text(40_000), Storage.bytes(65_536))
  own = Indicator { offset: 0, storage: each(IndicatorStorage.int16, IndicatorStorage.int32) }
  binding = Binding { column: 0, storage, offset: 4, stride: 4 + storage.width(), indicator: own }
  expect_same_as_plain([:text], rows, [binding], 4, [0])
}
