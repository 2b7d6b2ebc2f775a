# rowbind
Delivers batches of query results straight into an application's own records, with length indicators, null markers and a status for every row. A driver puts its rows in a `Batch`. You bind each column to an offset, a stride and a storage type, `Plan.new` checks those bindings once, and a `Cursor` fills your bytes an array at a time.

Add it to a project with `stet add PATH local/rowbind`.

```stet
import local/rowbind { Batch, Binding, Cursor, Indicator, Kind, Pieces, Plan }

fn main() {
  // Each record has 16 bytes: an id, the name's length, and the name.
  columns: List<Kind> = [:int, :text]
  id = Binding { column: 0, storage: :int32, offset: 0, stride: 16 }
  length = Indicator { offset: 4 }
  name = Binding { column: 1, storage: :text(8), offset: 8, stride: 16, indicator: length }
  plan = Plan.new(columns, [id, name], capacity: 100)

  var batch = Batch.new(columns)
  batch.add_row([:int(1), :text("Bartholomew")])
  batch.add_row([:int(5_000_000_000), :null])

  var cursor = Cursor.new(plan, batch), records = [u8(0); 100 * 16]
  while cursor.fetch(edit records) is some(report) {
    for index, status in report.statuses {
      if status is not :failed { Console.print("id {records.load_le32(16 * index)}") }
    }

    for problem in report.problems { Console.print("{problem}") }
  }

  // The rest of the name that didn't fit.
  var pieces = Pieces.open(batch, row: 0, column: 1, start: 8) else return
  var buffer = [u8(0); 4096]
  while pieces.fetch(edit buffer) is some(piece) {
    Console.print(buffer[..piece.size].utf8_lossy())
  }
}
```
```text
id 1
row 0, column 1: only 8 of 11 bytes fit
row 1, column 0: the number is out of the field's range
mew
```

One plan serves any number of batches, and `batch.clear()` readies a batch for more rows. If your arrays are separate lists, give each binding a `buffer` number and call `fetch_many`. rowbind.stet lists all the types, and demo/main.stet is a small personnel portal.

## What gets written
| Storage | Holds | From columns of |
|-|-|-|
| `:int8` to `:int64`, `:uint8` to `:uint64` | A little-endian integer | int, decimal, float, text |
| `:decimal(scale)` | An int64 that counts units of 10^-scale | int, decimal, float, text |
| `:float32`, `:float64` | A little-endian IEEE float | int, decimal, float, text |
| `:text(n)` | UTF-8 in n bytes, cut between characters and padded with zeros | int, decimal, float, text |
| `:c_text(n)` | The same, and the last of the n bytes is always zero | int, decimal, float, text |
| `:bytes(n)` | n bytes, padded with zeros | text, bytes |

| The value | Its field | Its indicator | Its row's status |
|-|-|-|-|
| fits | the value | its length in bytes | `:ok` |
| is null | zeros | `null_marker`, -1 | `:ok`, or `:failed` if there's no indicator |
| is text or bytes, and too long | as much as fits | its full length | `:shortened` |
| is a number that doesn't fit, isn't a number, or is longer than its indicator can say | zeros | `error_marker`, -2 | `:failed` |

A row has the worst status of its fields, and `report.problems` names each field that had trouble, with the full length of any text that didn't fit. Only float storage rounds, and never for a column of integers. NOTES.md has the finer rules.

## How sure it is
**Proved,** for every call that returns:
- No two of a plan's fields and indicators share a byte, in the same record or in different ones. The search for overlaps finds one only if there is one.
- A fetch changes no byte outside the plan's fields and indicators, and no record that it has no row for. A fetch that's refused changes nothing.
- Each report begins at the row where the last one ended, and they stop only at the batch's end. A row's status agrees with the problems that were found in it.
- The range check for integers is exact. So are the changes of scale that go a value at a time, but most values take a quicker form that's only tested.
- A row that's refused leaves the batch's rows as they were.
- Each piece is exactly the next bytes of what's left, and nothing else in its buffer changes. A buffer of 4 bytes is always enough.

**Only tested:** that a plan's fields are where the bindings said, and that each gets the right value, indicator and problem. That includes what a batch keeps of a row that it accepts, the conversions that run in vectors, each storage's limits, full lengths, and where pieces start. The tests compare whole buffers with a plain version (tests/plain.tests) on random layouts and rows, and for every conversion of numbers. There are edge cases and round trips too.

**Checked at run time:** the indexes and sums that the compiler can't prove safe, so a bug there would panic.

## Speed
A batch keeps its rows in pages of 64, by column. For each binding, a fetch converts a page's values in vectors, gives any that are unusual or don't fit to exact code, and then stores the fields and indicators. An int32 indicator in its field's record is the quickest kind. Reuse a batch with `clear()`, which keeps its memory: 9 bytes for each value, plus the text and bytes themselves.

bench/portal.stet times a portal's whole job. It fills batches of 5,000 rows of ten columns, fetches them into 264-byte records, and reads the rest of each shortened text. On one x86-64 core with AVX-512, 20 million rows take about 1.5 s with typed columns, and 1.9 s if every column is text. Half of that is filling the batches. With only AVX2 it takes up to a sixth longer. bench/main.stet times each conversion by itself.
