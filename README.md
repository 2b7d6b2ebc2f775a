# rowbind
rowbind is a Stet package that copies the results of a database query straight into your program's own array of records. It's for programs that fetch thousands of rows, such as a personnel portal, and want each value at a fixed place in memory. It converts each value to the type that you ask for, and tells you about every row that had trouble.

The package doesn't talk to a database, and does no I/O. That's the job of a *driver*, which is the code that runs your query and reads its results. A job has four steps:

1. You write a `Binding` for each column that you want, which says where that column goes in a record. That place is its *field*. The binding's *storage* is the field's type, its *offset* is the byte where the first record's field starts, and its *stride* is the number of bytes from one record to the next.
2. `Plan.new` checks the bindings once, and refuses any that would overlap. Its *capacity* is the number of records in your array.
3. The driver adds the query's rows to a `Batch`.
4. A `Cursor` fetches those rows into your *buffer*, which is the bytes of your array. Each fetch fills as many records as it can, and returns a report with a status for each row and a list of the problems.

A binding can also have an *indicator*. That's an integer which gets the value's full length in bytes, or -1 if the value is missing (a *null*), or -2 if it couldn't be stored. It's a little-endian int32 with its field's stride and buffer, unless you say otherwise.

## A first program
In an empty folder, make a project and add the package to it. In place of `path/to/rowbind`, give the folder that has this README.

```sh
stet new . tool empty
stet add path/to/rowbind local/rowbind
```

Replace src/main.stet with this program. It has no database, so it adds two rows itself.

```stet
import local/rowbind { Batch, Binding, Cursor, Indicator, Kind, Pieces, Plan, Problem }

fn main() {
  // Each record has 16 bytes: an id, the name's length, and the name.
  columns: List<Kind> = [:int, :text]
  id = Binding { column: 0, storage: :int32, offset: 0, stride: 16 }
  length = Indicator { offset: 4 }
  name = Binding { column: 1, storage: :text(8), offset: 8, stride: 16, indicator: length }
  plan = Plan.new(columns, [id, name], capacity: 100)

  var batch = Batch.new(columns)
  batch.add_row([:int(1), :text("Bartholomew")])
  batch.add_row([:int(5_000_000_000), :null])

  var cursor = Cursor.new(plan, batch), records = [u8(0); 100 * 16]
  while cursor.fetch(edit records) is some(report) {
    for index, status in report.statuses {
      if status is not :failed { Console.print("id {records.load_le32(16 * index)}") }
    }

    for problem in report.problems {
      Console.print("{problem}")
      if problem.trouble is :shortened(kept, _) { print_rest(batch, problem, kept) }
    }
  }
}

// The rest of a name begins at the size that was kept, which may be less than its field's width.
fn print_rest(batch: Batch, problem: Problem, kept: Size) {
  var pieces = Pieces.open(batch, problem.row, problem.column, start: kept) else return
  var buffer = [u8(0); 4096]
  while pieces.fetch(edit buffer) is some(piece) {
    Console.print(buffer[..piece.size].utf8_lossy())
  }
}
```

Then run it.

```sh
stet run
```
```text
id 1
row 0, column 1: only 8 of 11 bytes fit
mew
row 1, column 0: the number is out of the field's range
```

The first row's name was shortened to "Bartholo", and the program read the rest of it in *pieces*. The second row failed, because its id doesn't fit an int32.

A buffer must have room for the plan's whole capacity, even if fewer rows are left, and `plan.buffer_size()` says how many bytes that is. Records after the last row keep what they had. One plan serves any number of batches, and `batch.clear()` readies a batch for more rows. If your arrays are separate lists, give each binding a `buffer` number and call `fetch_many`. rowbind.stet lists all the types, and demo/main.stet is a small personnel portal.

To ship your program, run `stet release`. It only proves the package's claims again if a claim or a `must` line of your own needs them, which adds about half a minute the first time.

## What gets written
Each storage takes values from certain kinds of column.

| Storage | Holds | From columns of |
|-|-|-|
| `:int8` to `:int64`, `:uint8` to `:uint64` | A little-endian integer | int, decimal, float, text |
| `:decimal(scale)` | An int64 that counts units of 10^-scale | int, decimal, float, text |
| `:float32`, `:float64` | A little-endian IEEE float | int, decimal, float, text |
| `:text(n)` | UTF-8 in n bytes, cut between characters and padded with zeros | int, decimal, float, text, date, timestamp |
| `:c_text(n)` | The same, but the text can have no zero byte, and the last of the n bytes is always zero | int, decimal, float, text, date, timestamp |
| `:bytes(n)` | n bytes, padded with zeros. Text is still cut between characters | text, bytes |
| `:date` | 6 bytes: year, month and day, in 16 bits each | date, timestamp, text |
| `:timestamp` | 16 bytes: year, month, day, hour, minute and second in 16 bits each, and nanoseconds in 32 | date, timestamp, text |
| `:unix_days` | An int32 that counts days since 1970-01-01 | date, timestamp, text |
| `:unix_time(places)` | An int64 that counts 10^-places seconds since that day's midnight, with 0 to 9 places | date, timestamp, text |

What a fetch does with a value depends on whether it fits.

| The value | Its field | Its indicator | Its row's status |
|-|-|-|-|
| fits | the value | its length in bytes | `:ok` |
| is null | zeros, or its binding's stand-in | `null_marker`, -1 | `:ok`, or `:failed` if there's no indicator |
| is text or bytes, and too long | as much as fits | its full length | `:shortened` |
| is text for `:c_text`, with a zero byte in the part that would be kept | zeros | `error_marker`, -2 | `:failed` |
| is text or bytes, and longer than its indicator can say, even if it fits its field | zeros | `error_marker`, -2 | `:failed` |
| is a number or a date that doesn't fit, or is text that should be one and isn't | zeros | `error_marker`, -2 | `:failed` |

A row has the worst status of its fields, and `report.problems` names each field that had trouble, with the full length of any text that didn't fit. A zero byte would end a C text early, so even one at the text's end is a `:zero_byte` problem, unless the length is too large for its indicator, which is reported instead. `:text` and `:bytes` fields, and pieces, carry zero bytes.

Only float storage rounds, and never for a column of integers. A number in a text column (a *numeral*) rounds there even if it's whole, since it may be a float that was sent as text: "16777217" is 16777216 in `:float32`, and is `:ok`. So an id that comes as text belongs in an integer field. NOTES.md has the finer rules.

## Stand-ins for nulls
A binding can have a stand-in, which its field gets in place of zeros when the column is null. Give `StandIn.of` a value of the column's kind, as a driver would put in a row. It's converted and padded as that value would be, and `:null` is the same as none.

```stet
import local/rowbind { Batch, Binding, Cursor, Indicator, Plan, StandIn }

fn main() {
  // A contract with no end date reads 9999-12-31.
  ends = Binding {
    column: 0,
    storage: :text(10),
    offset: 4,
    stride: 14,
    indicator: Indicator { offset: 0 },
    stand_in: StandIn.of(:date(2_932_896)),
  }

  plan = Plan.new([:date], [ends], capacity: 2)
  var batch = Batch.new([:date])
  batch.add_row([:date(19_782)])
  batch.add_row([:null])

  var cursor = Cursor.new(plan, batch), records = [u8(0); 2 * 14]
  _ = cursor.fetch(edit records)
  for record in records.chunks(14) {
    Console.print("{record[4..].utf8_lossy()}, indicator {i32.wrap(record.load_le32(0))}")
  }
}
```
```text
2024-02-29, indicator 10
9999-12-31, indicator -1
```

Only the field changes. The indicator still says null, so do the pieces, and a null with no indicator still fails its row. A value that's empty or that fails never gets the stand-in. `Plan.new` refuses a stand-in of another kind as `:wrong_stand_in`, and one that would fail or be shortened as `:unfit_stand_in`, with the problem that the value would have had. Both name the binding by its position in the list, and you can print or log that binding to see its fields and its stand-in.

## Dates and timestamps
A driver gives a `:date` column days since 1970-01-01, and a `:timestamp` column microseconds since that day's midnight. A batch accepts any count, and neither kind can be read in pieces. The calendar is the Gregorian one, from 0001-01-01 to the end of 9999-12-31, with no time zones or leap seconds. A date stands for its midnight, and the fields are little-endian.

A text is read as YYYY-MM-DD, which may go on with a space or a T and HH:MM:SS, and then with a point and one or more digits. Whitespace around it is ignored. A date is written as YYYY-MM-DD, and a timestamp as YYYY-MM-DD HH:MM:SS, with any fraction after a point and no trailing zeros. That's 10 bytes for a date and 19 to 26 for a timestamp, and it's written whole or not at all.

Nothing is rounded. Each of these problems is an error, and the first that applies is reported:

| Problem | When |
|-|-|
| `:not_a_date` | The text has any other form, or names a day or a time that the calendar doesn't have |
| `:date_out_of_range` | The value is outside the calendar, beyond a `:unix_time` field's 64 bits, or too long for its text field |
| `:inexact_time` | The value is finer than its field, such as any time but midnight for `:date` or `:unix_days` |

## How sure it is
Some of this page is proved, which means that the compiler has shown it to be true for every input. The rest is only tested, on many inputs but not on all of them.

### What's proved
The proofs cover both `fetch` and `fetch_many`. They're about calls that return, so they don't rule out a panic.

- **Bad bindings are refused.** Bindings are bad if two fields or indicators share a byte in any records, if one ends beyond 2^56 bytes, if a column doesn't exist or doesn't suit its storage, or if a stand-in isn't of its column's kind. The only other reason for a refusal is a stand-in that doesn't fit.
- **A batch keeps the rows that it's given.** It takes every row that matches its columns, and refuses every other without adding anything. Nothing from a refused or cleared row gets into a new one, and adding a row never changes an earlier one.
- **A fetch writes only where you asked.** It changes only the fields and indicators that you bound, and only in the records that it has rows for.
- **A short buffer does no harm.** A fetch is refused if a buffer has no room for the plan's whole capacity, and for no other reason. It then writes nothing and skips no row.
- **Every row arrives once, in order.** Each fetch delivers as many rows as there are records for, until the batch ends. A row's status is the worst of its problems.
- **A null or an error never passes for a value.** A null is marked in its indicator, or else fails its row, and its field is zeros if there's no stand-in. Any other value that fails leaves zeros, and `error_marker` in its indicator. One that doesn't fail never gets a marker.
- **Pieces add up to the value.** They begin at the byte that you ask for, which can be anywhere in the value but inside a character. Each is as many of the next bytes as fit without splitting a character, and the rest of its buffer is left alone. A buffer of 4 bytes is always enough.

For four kinds of conversion, it's also proved that the field gets the right value, as "What gets written" says, and that only real problems are reported.

- **Text or bytes to text or bytes.** A value that's too long keeps as much as fits without splitting a character, so its pieces can go on from there. Its full length is in both the indicator and the problem. If you read a `:c_text` field up to its first zero byte, you find the whole text when there was no problem, and just the bytes reported as kept when it was shortened.
- **An int or a decimal to an integer or a decimal.** At any scale, the field has exactly that number if it can hold it, and otherwise it's an error.
- **A float to `:float32`.** It's an error if a finite number would round to infinity, or a nonzero one to zero, and never otherwise.
- **A date, a timestamp or a text to a storage for dates, and a date or a timestamp to text.** The first of the three problems above that applies is reported. If none does, the field has a real date or time, which is exactly the column's. One that's written as text has the form above, and reads back from a text column as the same moment.

Stand-ins are proved for those four kinds too. A null gets its stand-in, converted as that value would be, and no other value is affected. A stand-in is refused just when that value would have a problem in a field with no indicator, and the refusal has that problem.

The files in src/specs/ say precisely what all this means. They take three things from the code on trust: the widths of fields and indicators, the kind of each value, and the standard library's idea of whitespace.

### What's only tested
The other conversions are text to a number, a number to text, a float to an integer, a decimal or `:float64`, and an int or a decimal to a float. For those, only the tests check these rules:

- **The field has the right number,** and just the numbers that don't fit are errors. The proofs alone would allow a wrapped number, or an error for every value.
- **A number in a text field is whole if it fits.** Its true length is in the indicator, and zeros come after it, including the zero that ends a `:c_text`. The tests try every length that an int, a float or a decimal of any scale can have, in every width up to 41 bytes. They try only some kinds in much wider fields and as stand-ins.
- **A null gets the right stand-in.** A good value never gets it, and just the stand-ins that don't fit are refused.

Four more things are only tested, whatever the conversion: the widths of fields and indicators, the order of `report.problems`, that a field has at most one problem, and what else a refusal says.

The main tests compare whole buffers and reports with those of a slow, plain version in tests/plain.tests. They use random layouts and rows, and every conversion of numbers and dates, with stand-ins and without. Each comparison runs by `fetch` and by `fetch_many`, on a new batch and on a cleared one. Some aim at hard cases, such as a number halfway between two floats. Others fetch numerals among other rows, with every kind of sign, point and exponent, and at lengths up to 128 KB. The plain version and the package both read and print floats with the standard library, so a mistake there could pass. The plain version's calendar is the standard library's, which the package doesn't use.

The scripts in test/ add the package to new projects, and run the commands at the top of this page. With nothing cached, they release this page's two examples, the demo, and a program that calls every function, both with claims of its own and without. They also check that a binding prints and logs there, and that saved ones read back.

### What's checked as it runs
Where the compiler can't prove that an index or a sum is safe, the package checks it each time. It also checks that no character has more than 4 bytes. A bug in one of those places would panic.

## Speed
A batch keeps its rows in pages of 64, by column. For each binding, a fetch converts a page's values in vectors, gives any that are unusual or don't fit to exact code, and then stores the fields and indicators. An int32 indicator in its field's record is the quickest kind. Looking for zero bytes in a `:c_text` field adds about 1 ns for a name, and 10 ns for a text of several hundred bytes. Reuse a batch with `clear()`, which keeps its memory: 9 bytes for each value, plus the text and bytes themselves.

Dates go through the vectors too, also when they come as text. These are bench/main.stet's nanoseconds for a value, on one x86-64 core with AVX-512. For comparison, an int takes 0.7 and a numeral 3.8.

| Column | To `:date` or `:timestamp` | To `:unix_days` or `:unix_time(6)` | To text |
|-|-:|-:|-:|
| date | 2 | 1 | 3 |
| timestamp | 3 | 1.5 | 7 |
| text with a date | 3.5 | 4 | |
| text with a timestamp | 5 | 6 | |

With only AVX2 they take up to twice as long. A text with whitespace around it, or more than nine places, goes to the exact code and takes about 25 ns.

A stand-in is converted once, by `Plan.new`, and each field is still written just once. It adds about 0.2 ns a row to a number or a date and 0.8 ns to a text, whether a tenth of the rows are null or nine tenths.

`Plan.new` compares every pair of bindings. That takes about 40 ms for 1,000 with indicators and 9 s for 16,000, so keep a plan and reuse it.

bench/portal.stet times a portal's whole job. It fills batches of 5,000 rows of ten columns, fetches them into 264-byte records, and reads the rest of each shortened text. On one x86-64 core with AVX-512, 20 million rows take about 1.5 s with typed columns, and 1.9 s if every column is text. Half of that is filling the batches. With only AVX2 it takes up to a sixth longer. bench/main.stet times each conversion by itself.
