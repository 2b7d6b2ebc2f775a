// Times a personnel portal's whole job: filling batches, fetching them, looking at each status and
// reading the rest of each shortened text. It runs once with typed columns, and once with all text.
//
//   portal [typed | text] [ROWS]

import random { Rng }
import rowbind { Batch, Binding, Cursor, Indicator, Kind, Pieces, Plan, Report, Storage, Value }

const batch_size = 5000
const capacity = 1000
const piece_size = 512

// The driver goes round these many different rows, which is too many for the processor to learn.
const staff_size = 20_011

table Field  | kind: Kind  | storage: Storage | is_nullable: Bool {
  id         | :int        | :int32           | false
  manager    | :int        | :int32           | true
  department | :int        | :uint16          | false
  salary     | :decimal(2) | :decimal(2)      | false
  rating     | :float      | :float32         | true
  bonus      | :float      | :decimal(2)      | true
  allowance  | :decimal(2) | :text(12)        | false
  full_name  | :text       | :c_text(32)      | false
  email      | :text       | :c_text(48)      | false
  remarks    | :text       | :text(100)       | true
}

const stride = Field.all.sum(field => field.storage.width().round_up(4) + 4)

const names: Text = "Zoë Åkesson Margaret Jónsdóttir Bartholomew O'Neil José Núñez Ann Lee-Smith"
const addresses: Text = "margaret.jonsdottir.payroll@staff.example.org"
const prose: Text = "Margaret Jónsdóttir joined the payroll team in May. ".repeat(80)

fn between(edit rng: Rng, low: Int, high: Int) -> Int { low + rng.below(high - low + 1) }

fn excerpt(edit rng: Rng, text: Str, size: Size) -> Str {
  from text

  text.last_bytes(between(edit rng, size + 3, text.size)).first_bytes(size)
}

fn Field.sample(self, edit rng: Rng) -> Value {
  if @is_nullable and rng.below(10) == 0 { return :null }
  match self {
    :id | :manager => :int(rng.below(20_000_000))
    :department => :int(if rng.below(1000) == 0 { 70_000 } else { rng.below(500) })
    :salary => :decimal(between(edit rng, 3_000_000, 20_000_000))
    :rating => :float(F64(between(edit rng, 100, 500)) / 100.0)
    :bonus => :float(F64(rng.below(2_000_000)) / 100.0)
    :allowance => :decimal(rng.below(500_000))
    :full_name => {
      size = between(edit rng, 5, 28)
      :text(excerpt(edit rng, names, size))
    }
    :email => :text(addresses.last_bytes(between(edit rng, 15, 40)))
    :remarks => {
      size = if rng.below(5) == 0 { between(edit rng, 101, 2000) } else { rng.below(101) }
      :text(excerpt(edit rng, prose, size))
    }
  }
}

fn numeral_of(value: Value) -> Text {
  match value {
    :int(number) => "{number}"
    :decimal(cents) => "{cents / 100}.{(cents % 100).zero_pad(2)}"
    :float(number) => "{number}"
    else => ""
  }
}

// Replaces each number with its part of `numerals`, which has them all in a row.
fn as_text(values: [Value], numerals: Str) -> List<Value> {
  var rest = numerals, texts = List<Value>()
  for value in values {
    size = numeral_of(value).size
    texts.push(if size == 0 { value } else { :text(rest[..size]) })
    rest = rest[size..]
  }

  texts
}

// Each field is followed by its indicator, with the padding that a C compiler would add.
fn bind_fields() -> List<Binding> {
  var bindings = List<Binding>(), offset = 0
  for column, field in Field.all {
    indicator = Indicator { offset: offset + field.storage.width().round_up(4) }
    bindings.push(Binding { column, storage: field.storage, offset, stride, indicator })
    offset = indicator.offset + 4
  }

  bindings
}

data Tally { shortened: Int = 0, failed: Int = 0, piece_bytes: Int = 0, checksum: u64 = 0 }

fn Tally.add(edit self, batch: Batch, report: Report, records: [u8]) {
  for status in report.statuses {
    @shortened += Int(status is :shortened)
    @failed += Int(status is :failed)
  }

  var buffer = [u8(0); piece_size]
  for problem in report.problems {
    :shortened(kept, _) = problem.trouble else continue
    var pieces = Pieces.open(batch, problem.row, problem.column, start: kept)
      else panic("a shortened value isn't null")
    while pieces.fetch(edit buffer) is some(piece) {
      @piece_bytes += piece.size
      @checksum = @checksum +% u64(buffer[piece.size - 1])
    }
  }

  for byte in records[..stride] { @checksum = @checksum *% 31 +% u64(byte) }
}

fn time_job(name: Str, kinds: [Kind], staff: [Value], rows: Int) {
  start = Clock.monotonic()
  plan = Plan.new(kinds, bind_fields(), capacity)
  var batch = Batch.new(kinds), records = List.filled(plan.buffer_size(), u8(0)), tally = Tally {}
  for first_row in 0..rows by batch_size {
    batch.clear()
    for row in first_row..min(first_row + batch_size, rows) {
      batch.add_row(staff.chunk(row % staff_size, kinds.size))
    }

    var cursor = Cursor.new(plan, batch)
    while cursor.fetch(edit records) is some(report) { tally.add(batch, report, records) }
  }

  Log.line("{name}: {Clock.monotonic() - start}")
  Console.print("{name}: {tally}")
}

fn main() {
  args = Env.args()
  rows = args.last()?.to_int() else 20_000_000
  var rng = random.new(1), staff = List<Value>()
  for _ in 0..min(rows, staff_size) {
    for field in Field.all { staff.push(field.sample(edit rng)) }
  }

  if not args.has("text") {
    time_job("typed", Field.all.map(field => field.kind), staff, rows)
  }

  if not args.has("typed") {
    var numerals = ""
    for value in staff { numerals.add(numeral_of(value)) }
    time_job("text", Field.all.map(_ => Kind.text), as_text(staff, numerals), rows)
  }
}
