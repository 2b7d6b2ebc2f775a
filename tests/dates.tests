// Dates and timestamps, as a caller sees them.

import rowbind { Batch, Binding, Cursor, Indicator, Kind, Pieces, Plan, Storage, Trouble, Value }
import ./helpers {
  Delivered, batch_of, deliver, deliver_all, rejected, stored, stored_int, stored_text, untouched,
}

const storages: List<Storage> = [:date, :timestamp, :unix_days, :unix_time(0), :unix_time(9)]

// A `:date` field if there are three parts, and a `:timestamp` field if there are seven.
fn stored_parts(parts: [Int]) -> Delivered {
  var field = List<u8>()
  for index, part in parts {
    if index < 6 { field.put_le16(u16(part)) } else { field.put_le32(u32(part)) }
  }

  stored(field)
}

// Fetches a value by itself and among others, which take different paths.
fn expect_delivered(kind: Kind, value: Value, storage: Storage, expected: Delivered) {
  expect deliver(kind, value, storage) == expected
  expect deliver_all(kind, [value, :null, value], storage)[2] == expected
}

fn expect_rejected(kind: Kind, value: Value, storage: Storage, trouble: Trouble) {
  expect_delivered(kind, value, storage, rejected(trouble, storage))
}

test "a batch takes any count, but only in a column of its own kind" {
  count = each(0, -1, Int.min_value(), Int.max_value())
  var batch = Batch.new([:date, :timestamp, :int])
  batch.add_row([:date(count), :timestamp(count), :int(count)])
  batch.add_row([:null, :null, :null])
  expect batch.add_row([:int(count), :null, :null]) fails :wrong_kind(0)
  expect batch.add_row([:timestamp(count), :null, :null]) fails :wrong_kind(0)
  expect batch.add_row([:text("2024-02-29"), :null, :null]) fails :wrong_kind(0)
  expect batch.add_row([:null, :date(count), :null]) fails :wrong_kind(1)
  expect batch.add_row([:null, :null, :date(count)]) fails :wrong_kind(2)
  expect batch.size == 2
}

test "neither kind can be read in pieces" {
  (kind, value) = each((Kind.date, Value.date(1)), (Kind.timestamp, Value.timestamp(1)))
  batch = batch_of(kind, [value, :null])
  expect Pieces.open(batch, each(0, 1), 0) fails :not_text_or_bytes
}

test "dates from one end of the calendar to the other" {
  (days, year, month, day, text) = each(
    (19_782, 2024, 2, 29, "2024-02-29"),
    (-1, 1969, 12, 31, "1969-12-31"),
    (-25_508, 1900, 3, 1, "1900-03-01"),
    (-719_162, 1, 1, 1, "0001-01-01"),
    (2_932_896, 9999, 12, 31, "9999-12-31"),
  )
  expect_delivered(:date, :date(days), :date, stored_parts([year, month, day]))
  expect_delivered(:date, :date(days), :timestamp, stored_parts([year, month, day, 0, 0, 0, 0]))
  expect_delivered(:date, :date(days), :unix_days, stored_int(days, :unix_days))
  expect_delivered(:date, :date(days), :c_text(11), stored_text(text, 11))
}

expect deliver(:date, :date(19_782), :date) == stored([0xe8, 0x07, 0x02, 0x00, 0x1d, 0x00])

test "a count outside the calendar is out of range in any storage" {
  storage = each(storages + [:text(40), :c_text(40)])
  for days in [-719_163, 2_932_897, 4_294_987_078, Int.max_value(), Int.min_value()] {
    expect_rejected(:date, :date(days), storage, :date_out_of_range)
  }

  for micros in [
    -62_135_596_800_000_001,
    253_402_300_800_000_000,
    Int.max_value(),
    Int.min_value(),
  ] {
    expect_rejected(:timestamp, :timestamp(micros), storage, :date_out_of_range)
  }
}

test "a timestamp just before 1970 is in the last second of 1969" {
  value = Value.timestamp(-1)
  expect_delivered(:timestamp, value, :timestamp, stored_parts([
    1969, 12, 31, 23, 59, 59, 999_999_000,
  ]))
  expect_delivered(:timestamp, value, :unix_time(9), stored_int(-1000, :int64))
  expect_delivered(:timestamp, value, :text(26), stored_text("1969-12-31 23:59:59.999999", 26))
  expect_rejected(:timestamp, value, each(Storage.unix_time(3), :unix_days, :date), :inexact_time)
}

test "a timestamp at midnight is a date" {
  value = Value.timestamp(-86_400_000_000)
  expect_delivered(:timestamp, value, :date, stored_parts([1969, 12, 31]))
  expect_delivered(:timestamp, value, :unix_days, stored_int(-1, :int32))
  expect_delivered(:timestamp, value, :unix_time(0), stored_int(-86_400, :int64))
  expect_delivered(:timestamp, value, :text(26), stored_text("1969-12-31 00:00:00", 26))
}

test "a date has six bytes of its record, and touches no others" {
  date = Binding { column: 0, storage: :date, offset: 0, stride: 16 }
  grade = Binding { column: 1, storage: :uint8, offset: 6, stride: 16 }
  expect Plan.new([:date, :int], [date, Binding { ..grade, offset: 5 }], 2) fails :overlap(_)

  plan = Plan.new([:date, :int], [date, grade], 2)
  var batch = Batch.new([:date, :int])
  batch.add_row([:date(19_782), :int(7)])
  batch.add_row([:date(-1), :int(8)])
  var cursor = Cursor.new(plan, batch), buffer = [untouched; 32]
  expect cursor.fetch(edit buffer)?.statuses == [:ok, :ok]
  expect buffer[..7] == [0xe8, 7, 2, 0, 29, 0, 7] and buffer[16..23] == [0xb1, 7, 12, 0, 31, 0, 8]
  expect buffer[7..16] == [untouched; 9] and buffer[23..] == [untouched; 9]
}

test "timestamps can't be closer than their 16 bytes" {
  binding = Binding { column: 0, storage: :timestamp, offset: 0, stride: 15 }
  expect Plan.new([:timestamp], [binding], 2) fails :overlap(_)
  expect Plan.new([:timestamp], [Binding { ..binding, stride: 16 }], 2).buffer_size() == 32
}

fn expect_unsuitable(kind: Kind, storage: Storage) {
  binding = Binding { column: 0, storage, offset: 0, stride: 16 }
  expect Plan.new([kind], [binding], 1) fails :no_conversion(0)
}

test "a date doesn't go to a field for numbers or bytes" {
  storage = each(Storage.int32, :int64, :uint64, :float64, :decimal(0), :bytes(10))
  expect_unsuitable(each(Kind.date, :timestamp), storage)
}

test "numbers and bytes don't go to a field for dates" {
  expect_unsuitable(each(Kind.int, :decimal(0), :float, :bytes), each(storages))
}

test "a text may have a time, any number of places, and whitespace around it" {
  (text, parts) = each(
    (" 2000-02-29T08:05:09.5 ", [2000, 2, 29, 8, 5, 9, 500_000_000]),
    ("1985-07-04", [1985, 7, 4, 0, 0, 0, 0]),
    ("\t1985-07-04 23:59:59\r\n", [1985, 7, 4, 23, 59, 59, 0]),
    ("2024-01-01 00:00:00.123456789000", [2024, 1, 1, 0, 0, 0, 123_456_789]),
    ("9999-12-31 23:59:59.999999999", [9999, 12, 31, 23, 59, 59, 999_999_999]),
  )
  expect_delivered(:text, :text(text), :timestamp, stored_parts(parts))
}

test "places that are zeros don't make a text finer" {
  text = "1985-07-04 00:00:00." + "0".repeat(each(3, 9, 10, 70_000))
  expect_delivered(:text, :text(text), :date, stored_parts([1985, 7, 4]))
  expect_rejected(:text, :text(text + "x"), :date, :not_a_date)
}

test "no field holds part of a nanosecond" {
  text = "2024-01-01 00:00:00." + "0".repeat(each(9, 12, 13, 70_000)) + "1"
  expect_rejected(:text, :text(text), each(storages), :inexact_time)
}

const non_dates: List<Text> = [
  "1900-02-29",
  "2023-04-31",
  "0000-00-00",
  "0000-01-01",
  "2024-1-5",
  "05/01/2024",
  "20240105",
  "2024-01-05 24:00:00",
  "2016-12-31 23:59:60",
  "2024-01-05 10:00",
  "2024-01-05 10:00:00.",
  "2024-01-05T10:00:00Z",
  "",
  "2024-01-05t10:00:00",
  "2024-01-05  10:00:00",
  "2024-01-05T",
  "10000-01-01",
  "-2024-01-05",
  "2024-01-05\0",
  "2023-02-29 00:00:00.0000000001",
]

test "a text that isn't a date spoils no other field or row" {
  storage = each(storages)
  bindings = [
    Binding { column: 0, storage, offset: 8, stride: 24, indicator: Indicator { offset: 4 } },
    Binding { column: 1, storage: :int32, offset: 0, stride: 24 },
  ]

  texts = non_dates[..6] + ["2024-01-05"] + non_dates[6..]
  plan = Plan.new([:text, :int], bindings, texts.size)
  var batch = Batch.new([:text, :int])
  for text in texts { batch.add_row([:text(text), :int(7)]) }
  var cursor = Cursor.new(plan, batch), buffer = List.filled(24 * texts.size, untouched)
  report = try cursor.fetch(edit buffer)
  for row, status in report.statuses {
    record = buffer.chunk(row, 24)
    expect record.load_le32(0) == 7 and status == if row == 6 { :ok } else { :failed }
    expect i32.wrap(record.load_le32(4)) == if row == 6 { storage.width() } else { -2 }
    expect record[8..][..storage.width()].all(byte => byte == 0) == (row != 6)
  }

  expect report.problems.map(problem => "{problem.trouble}")
    == List.filled(non_dates.size, "the text isn't a date")
}

test "a unix time reaches both ends of its 64 bits, and no further" {
  nanos = Storage.unix_time(9)
  (last, first) = ("2262-04-11 23:47:16.854775807", "1677-09-21 00:12:43.145224192")
  expect_delivered(:text, :text(last), nanos, stored_int(Int.max_value(), nanos))
  expect_delivered(:text, :text(first), nanos, stored_int(Int.min_value(), nanos))
  expect_delivered(:text, :text("9999-12-31"), :unix_time(0), stored_int(253_402_214_400, nanos))
  for text in ["2262-04-11 23:47:16.854775808", "1677-09-21 00:12:43.145224191"] {
    expect_rejected(:text, :text(text), nanos, :date_out_of_range)
  }

  // A value that's both too far and too fine is out of range.
  for text in [
    "9999-12-31 00:00:00.0000000001",
    "2262-04-11 23:47:16.8547758071",
    "1677-09-21 00:12:43.1452241919",
  ] {
    expect_rejected(:text, :text(text), nanos, :date_out_of_range)
  }

  for text in ["2262-04-11 23:47:16.8547758069", "1677-09-21 00:12:43.1452241921"] {
    expect_rejected(:text, :text(text), nanos, :inexact_time)
  }
}

expect "{Trouble.inexact_time}" == "the field can't hold all of the time"

test "a date's text is written whole or not at all" {
  expect_delivered(:date, :date(19_782), :text(10), stored_text("2024-02-29", 10))
  expect_rejected(:date, :date(19_782), :c_text(10), :date_out_of_range)

  value = Value.timestamp(1_709_193_909_500_000)
  expect_delivered(:timestamp, value, :text(21), stored_text("2024-02-29 08:05:09.5", 21))
  expect_rejected(:timestamp, value, :text(20), :date_out_of_range)
}

test "one fetch has bad dates, a null and a good date" {
  fields: List<Storage> = [:date, :unix_days, :c_text(11)]
  bindings = List.filled_by(3, index => {
    indicator = Indicator { offset: 16 * index }
    Binding { column: 0, storage: fields[index], offset: 16 * index + 4, stride: 48, indicator }
  })

  bad_days = [-719_163, 2_932_897, 4_294_987_078, Int.max_value()]
  batch = batch_of(:date, bad_days.map(days => Value.date(days)) + [:null, :date(19_782)])
  plan = Plan.new([:date], bindings, 6)
  var cursor = Cursor.new(plan, batch), buffer = [untouched; 6 * 48]
  report = try cursor.fetch(edit buffer)
  expect report.statuses == [:failed, :failed, :failed, :failed, :ok, :ok]
  expect "{report.problems[0]}" == "row 0, column 0: the date is out of the field's range"
  for row, marker in [-2, -2, -2, -2, -1] {
    for index, storage in fields {
      part = buffer.chunk(3 * row + index, 16)
      expect i32.wrap(part.load_le32(0)) == marker
      expect part[4..][..storage.width()].all(byte => byte == 0)
    }
  }

  bare_plan = Plan.new([:date], bindings.map(binding => Binding { ..binding, indicator: none }), 6)
  var bare_cursor = Cursor.new(bare_plan, batch)
  expect (try bare_cursor.fetch(edit buffer)).statuses[4..] == [:failed, :ok]
}
