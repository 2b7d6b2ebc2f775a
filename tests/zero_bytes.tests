// C stops reading a text at its first zero byte, so a :c_text field can't keep one.

import rowbind { Batch, Binding, Indicator, Pieces, Plan, Report, Storage, Value }
import ./helpers { Delivered, batch_of, deliver, expect_same_as_plain, fetch_once, untouched }

const ends_early = "a zero byte would end the text early, and its full length is"

fn with_indicator(storage: Storage, offset: Size, stride: Size) -> Binding {
  indicator = Indicator { offset: offset + storage.width() }
  Binding { column: 0, storage, offset, stride, indicator }
}

// A field, followed by its int32 indicator.
fn record(field: [u8], indicator: Int) -> List<u8> {
  concat([field, u32.wrap(indicator).le_bytes()])
}

fn zeros(count: Size) -> List<u8> { List.filled(count, u8(0)) }

fn printed(report: Report) -> List<Text> { report.problems.map(problem => "{problem}") }

test "a login with a zero byte isn't passed off as a shorter one" {
  login = Binding { column: 0, storage: :c_text(8), offset: 0, stride: 16 }
  id = Binding { ..with_indicator(:int32, 8, 16), column: 1 }
  var batch = Batch.new([:text, :int])
  batch.add_row([:text("ad\0min"), :int(7)])
  (records, report) = fetch_once(Plan.new([:text, :int], [login, id], 1), batch)
  expect records == zeros(8) + record([7, 0, 0, 0], 4)
  expect report.statuses == [:failed]
  expect printed(report)
    == ["row 0, column 0: a zero byte would end the text early, and its full length is 6"]
}

test "zero bytes at a text's end are an error too, and only in their own rows" {
  batch = batch_of(:text, [:text("Ann"), :text("Ann\0\0"), :text(""), :text("\0"), :null])
  (records, report) = fetch_once(Plan.new([:text], [with_indicator(:c_text(8), 0, 12)], 5), batch)
  expect report.statuses == [:ok, :failed, :ok, :failed, :ok]
  expect records
    == record("Ann\0\0\0\0\0", 3) + [-2, 0, -2, -1].flat_map(length => record(zeros(8), length))
  expect printed(report) == ["row 1, column 0: {ends_early} 5", "row 3, column 0: {ends_early} 1"]
}

test "a zero byte only matters in the part that the field keeps" {
  bindings = [with_indicator(:c_text(3), 0, 15), with_indicator(:c_text(4), 7, 15)]
  batch = batch_of(:text, [:text("ad\0min")])
  (records, report) = fetch_once(Plan.new([:text], bindings, 1), batch)
  expect records == record("ad\0", 6) + record(zeros(4), -2)
  expect report.statuses == [:failed]
  expect printed(report)
    == ["row 0, column 0: only 2 of 6 bytes fit", "row 0, column 0: {ends_early} 6"]

  var pieces = try Pieces.open(batch, 0, 0, start: 0), buffer = [untouched; 8]
  expect pieces.fetch(edit buffer)?.size == 6
  expect buffer[..6] == "ad\0min".bytes
}

test "text and bytes fields carry zero bytes" {
  expect deliver(:text, :text("ad\0min"), each(Storage.text(8), Storage.bytes(8)))
    == Delivered { field: "ad\0min\0\0".bytes, indicator: 6, trouble: none }
}

test "a length that's too large for its indicator is reported as that, zero byte or not" {
  indicator = Indicator { offset: 300, storage: :int16 }
  binding = Binding { column: 0, storage: :c_text(300), offset: 0, stride: 302, indicator }
  (first, second) = ("a".repeat(298) + "\0", "\0" + "a".repeat(39_999))
  batch = batch_of(:text, [:text(first), :text(second)])
  (records, report) = fetch_once(Plan.new([:text], [binding], 2), batch)
  expect records == concat([zeros(300), [0xfe, 0xff], zeros(300), [0xfe, 0xff]])
  expect printed(report) == [
    "row 0, column 0: {ends_early} 299",
    "row 1, column 0: the indicator can't hold a length of 40000",
  ]
}

type Room = Int where 0 <= it <= 40

test "C reads the whole text, or what's reported as kept, or else the row fails" (
  parts: List<Text>,
  room: Room,
) {
  text = parts.join("\0")
  Delivered { field, trouble, .. } = deliver(:text, :text(text), :c_text(room + 1))
  in_c = field[..try field.find(0)]
  match trouble {
    none => expect in_c == text.bytes
    some(:shortened(kept, _)) => expect in_c == text.bytes[..kept]
    else => expect trouble == :zero_byte(text.size) and text.first_bytes(room).has(0)
  }
}

// The search goes a vector at a time, so the widths are on each side of a vector's end.
test "a zero byte is found wherever it is, and spoils no text beside it" {
  width = each(1, 2, 9, 16, 17, 18, 32, 33, 34, 64, 65, 66, 97, 98, 129, 130, 193, 194, 386)
  letters = "a".repeat(width + 1)
  var texts = List<Text>()
  for at in 0..=width {
    texts.extend([letters[..at], letters[..at] + "\0", letters[..at] + "\0" + letters[at..]])
  }

  rows = texts.map(text => List.filled(1, Value.text(text)))
  binding = with_indicator(:c_text(width), 0, width + 4)

  // In a small array, no other zero byte can stand in for one that the search misses.
  expect_same_as_plain([:text], rows, [binding], each(3, 70), [0])
}

test "a zero byte is found in a text of 64 KB or more" {
  size = each(65_534, 65_535, 70_000)
  at = each(0, 65_533, size - 1)
  text = "a".repeat(at) + "\0" + "a".repeat(size - at - 1)
  expect deliver(:text, :text(text), :c_text(size + 1)).trouble == :zero_byte(size)
  expect deliver(:text, :text(text), :c_text(at + 1)).trouble == :shortened(at, size)
}
