// Times a portal's fetch, each conversion by itself, and the check of a very wide record.

import random { Rng }
import rowbind { Batch, Binding, Cursor, Indicator, Kind, Plan, StandIn, Storage, Value }

const prose: Text = "Margaret Jónsdóttir joined the payroll team in May. ".repeat(4)
const amounts: List<Text> = List.filled_by(1000, n => "{n * n}.{(n % 100).zero_pad(2)}")

const days: List<Text> = List.filled_by(1000, n => {
  "{1950 + n % 77}-{(1 + n % 12).zero_pad(2)}-{(1 + n % 28).zero_pad(2)}"
})

const moments: List<Text> =
  List.filled_by(1000, n => { "{days[n]} 1{n % 10}:{10 + n % 49}:{10 + n % 47}.{n * n}" })

table Source   | kind: Kind {
  id           | :int
  salary       | :decimal(2)
  rating       | :float
  surname      | :text
  remarks      | :text
  amount       | :text
  hired        | :date
  changed      | :timestamp
  hired_text   | :text
  changed_text | :text
}

data Field {
  source: Source,
  storage: Storage,
  is_nullable: Bool = false,
  nulls_in_ten: Int = 1,
  stand_in: StandIn? = none,
}

const employee: List<Field> = [
  Field { source: :id, storage: :int32 },
  Field { source: :id, storage: :int32, is_nullable: true },
  Field { source: :salary, storage: :decimal(2), is_nullable: true },
  Field { source: :rating, storage: :float32 },
  Field { source: :surname, storage: :c_text(32), is_nullable: true },
  Field { source: :remarks, storage: :text(100), is_nullable: true },
]

const conversions: List<Field> = [
  Field { source: :id, storage: :int32 },
  Field { source: :id, storage: :int32, is_nullable: true },
  Field { source: :salary, storage: :decimal(4) },
  Field { source: :salary, storage: :float64 },
  Field { source: :rating, storage: :float32 },
  Field { source: :surname, storage: :c_text(32) },
  Field { source: :surname, storage: :c_text(12) },
  Field { source: :remarks, storage: :text(120) },
  Field { source: :remarks, storage: :text(1000) },
  Field { source: :amount, storage: :decimal(2) },
  Field { source: :amount, storage: :float64 },
  Field { source: :salary, storage: :text(16) },
  Field { source: :rating, storage: :text(32) },
  Field { source: :hired, storage: :date },
  Field { source: :hired, storage: :unix_days },
  Field { source: :hired, storage: :c_text(11) },
  Field { source: :changed, storage: :timestamp },
  Field { source: :changed, storage: :unix_time(6) },
  Field { source: :changed, storage: :c_text(27) },
  Field { source: :hired_text, storage: :date },
  Field { source: :hired_text, storage: :unix_days },
  Field { source: :changed_text, storage: :timestamp },
  Field { source: :changed_text, storage: :unix_time(6) },
]

const stand_ins: List<(Source, Storage, StandIn)> = [
  (:id, :int32, :int(-1)),
  (:hired, :date, :date(2_932_896)),
  (:surname, :c_text(32), :text("n/a")),
  (:remarks, :text(120), :text("n/a")),
  (:remarks, :text(1000), :text("n/a")),
]

fn Field.sample(self, edit rng: Rng) -> Value {
  if @is_nullable and rng.below(10) < @nulls_in_ten { return :null }
  match @source {
    :id => :int(rng.below(1_000_000))
    :salary => :decimal(rng.below(20_000_000))
    :rating => :float(5.0 * rng.float())
    :surname => :text(prose.first_bytes(5 + rng.below(24)))
    :remarks => :text(prose.first_bytes(rng.below(103)))
    :amount => :text(amounts[rng.below(amounts.size)])
    :hired => :date(rng.below(30_000) - 9000)
    :changed => :timestamp(rng.below(1_800_000_000_000_000))
    :hired_text => :text(days[rng.below(days.size)])
    :changed_text => :text(moments[rng.below(moments.size)])
  }
}

// Puts the fields one after another, with an indicator after each that can be null.
fn pack(fields: [Field]) -> List<Binding> {
  stride = fields.sum(field => field.storage.width() + 4 * Int(field.is_nullable))
  var bindings = List<Binding>(), offset = 0
  for column, Field { storage, is_nullable, stand_in, .. } in fields {
    end = offset + storage.width()
    indicator = if is_nullable { some(Indicator { offset: end }) } else { none }
    bindings.push(Binding { column, storage, offset, stride, indicator, stand_in })
    offset = end + 4 * Int(is_nullable)
  }

  bindings
}

// Returns the best time for a row, over several rounds.
fn time_fetch(fields: [Field], rows: Size, capacity: Size) -> Text {
  kinds = fields.map(field => field.source.kind)
  var batch = Batch.new(kinds), rng = random.new(1)
  for _ in 0..rows { batch.add_row(fields.map(field => field.sample(edit rng))) }
  plan = Plan.new(kinds, pack(fields), capacity)
  var records = List.filled(plan.buffer_size(), u8(0)), best = 1h, problems = 0
  for _ in 0..20_000_000 / rows {
    start = Clock.monotonic()
    var cursor = Cursor.new(plan, batch)
    problems = 0
    while cursor.fetch(edit records) is some(report) { problems += report.problems.size }
    best = min(best, Clock.monotonic() - start)
  }

  "{(best.float_seconds() * 1e9 / F64(rows)).to_fixed(1)} ns a row, {problems} problems"
}

const checked_records = 10_000

fn separate_arrays(count: Size) -> List<Binding> {
  var bindings = List<Binding>(), offset = 0
  for width in 1..=count {
    bindings.push(Binding { column: width - 1, storage: :text(width), offset, stride: width })
    offset += width * checked_records
  }

  bindings
}

fn time_check(bindings: [Binding]) -> Text {
  start = Clock.monotonic()
  plan = Plan.new(List.filled(bindings.size, Kind.int), bindings, checked_records)
  "{plan.buffer_size()} bytes checked in {Clock.monotonic() - start}"
}

fn main() {
  for (rows, capacity) in [(50_000, 1), (50_000, 1000), (50_000, 50_000), (2_000_000, 2_000_000)] {
    Console.print("{rows} employees, {capacity} at a time: {time_fetch(employee, rows, capacity)}")
  }

  for field in conversions {
    name = "{if field.is_nullable { "nullable " } else { "" }}{field.source} to {field.storage}"
    Console.print("{name}: {time_fetch([field], 100_000, 1000)}")
  }

  for (source, storage, stand_in) in stand_ins {
    for nulls_in_ten in [1, 5, 9] {
      field = Field { source, storage, is_nullable: true, nulls_in_ten }
      name = "{source} to {storage}, {nulls_in_ten}0% null"
      Console.print("{name}: {time_fetch([field], 100_000, 1000)}")
      Console.print("  with a stand-in: {time_fetch([Field { ..field, stand_in }], 100_000, 1000)}")
    }
  }

  Console.print("1600 bindings in one record: {time_check(pack(List.filled(1600, employee[1])))}")
  Console.print("1600 arrays of different strides: {time_check(separate_arrays(1600))}")
}
