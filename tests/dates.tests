// Dates and timestamps, as a caller sees them.

import rowbind { Batch, Kind, Pieces, Value }
import ./helpers { batch_of }

test "a batch takes any count, but only in a column of its own kind" {
  count = each(0, -1, Int.min_value(), Int.max_value())
  var batch = Batch.new([:date, :timestamp, :int])
  batch.add_row([:date(count), :timestamp(count), :int(count)])
  batch.add_row([:null, :null, :null])
  expect batch.add_row([:int(count), :null, :null]) fails :wrong_kind(0)
  expect batch.add_row([:timestamp(count), :null, :null]) fails :wrong_kind(0)
  expect batch.add_row([:text("2024-02-29"), :null, :null]) fails :wrong_kind(0)
  expect batch.add_row([:null, :date(count), :null]) fails :wrong_kind(1)
  expect batch.add_row([:null, :null, :date(count)]) fails :wrong_kind(2)
  expect batch.size == 2
}

test "neither kind can be read in pieces" {
  (kind, value) = each((Kind.date, Value.date(1)), (Kind.timestamp, Value.timestamp(1)))
  batch = batch_of(kind, [value, :null])
  expect Pieces.open(batch, each(0, 1), 0) fails :not_text_or_bytes
}
