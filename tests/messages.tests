// The words that a refusal or a binding prints.

import rowbind { Batch, Binding, Cursor, Kind, Pieces, Plan, StandIn }
import ./helpers { untouched }

const columns: List<Kind> = [:int, :text]
const id = Binding { column: 0, storage: :int32, offset: 0, stride: 16 }

// Returns none if the attempt isn't refused.
fn refusal<E: Shown>(attempt: fn() fails E) -> Text? {
  attempt() catch why { return "{why}" }
  none
}

fn one_row() -> Batch {
  var batch = Batch.new(columns)
  batch.add_row([:int(7), :text("é")])
  batch
}

test "a refused binding says what's wrong with it" {
  (binding, message) = each(
    (Binding { ..id, column: 2 }, "binding 0 names a column that the results don't have"),
    (Binding { ..id, storage: :date }, "the storage of binding 0 can't hold its kind of column"),
    (
      Binding { ..id, offset: 1 << 56 },
      "the field of binding 0 ends beyond the largest possible buffer",
    ),
  )
  expect refusal(() => { _ = Plan.new(columns, [binding], 3) }) == message
}

test "a refused row names the column whose value is of the wrong kind" {
  var batch = Batch.new(columns)
  expect refusal(() => batch.add_row([:int(1), :int(2)]))
    == "the value for column 1 isn't of that column's kind"
}

test "a refused cursor says that its batch has other columns" {
  (plan, batch) = (Plan.new(columns, [id], 3), Batch.new([:int]))
  expect refusal(() => { _ = Cursor.new(plan, batch) })
    == "the batch doesn't have the columns that the plan was made for"
}

test "a refused fetch says how many bytes its buffer needs" {
  (plan, batch) = (Plan.new(columns, [id], 3), one_row())
  var cursor = Cursor.new(plan, batch), buffer = [untouched; 35]
  expect refusal(() => { _ = cursor.fetch(edit buffer) }) == "buffer 0 has 35 bytes, and needs 36"
}

test "pieces that can't be opened say why" {
  batch = one_row()
  (row, column, start, message) = each(
    (1, 1, 0, "the batch has no such row or column"),
    (0, 0, 0, "only text and bytes can be read in pieces"),
    (0, 1, 1, "the start is past the value's end, or inside a character"),
  )
  expect refusal(() => { _ = Pieces.open(batch, row, column, start) }) == message
}

test "a piece that has no room says that its buffer is too small" {
  batch = one_row()
  var pieces = try Pieces.open(batch, 0, 1), buffer = [untouched]
  expect refusal(() => { _ = pieces.fetch(edit buffer) })
    == "the buffer is too small for the next character or byte"
}

test "a binding with a long stand-in prints its other fields, and only the stand-in's start" {
  long = "a".repeat(2000)
  printed = "{Binding { ..id, stand_in: StandIn.of(:text(long)) }}"
  fields = "column: 0, storage: int32, offset: 0, stride: 16, indicator: none, buffer: 0"
  rest = try printed.strip_prefix("Binding \{ {fields}, stand_in: some(")
  expect rest.count("a") < 1000 and rest.ends_with(`aaa...") }`)
}
