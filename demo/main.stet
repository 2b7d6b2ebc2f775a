// A personnel portal fetches employees into the records that it already has:
//
//   struct Employee {        // offset
//     uint16_t id;           //  0
//     uint8_t  is_selected;  //  2  The portal's own, which no fetch touches.
//     int32_t  salary_state; //  4
//     int64_t  salary_cents; //  8
//     int32_t  name_length;  // 16
//     char     name[12];     // 20
//     int32_t  hired_state;  // 32
//     uint16_t hired[3];     // 36  The year, month and day.
//   };

import rowbind { Batch, Binding, Cursor, Indicator, Kind, Pieces, Plan, Problem }

const columns: List<Kind> = [:int, :text, :decimal(2), :date]
const stride = 44
const capacity = 3

const bindings: List<Binding> = [
  Binding { column: 0, storage: :uint16, offset: 0, stride },
  Binding {
    column: 1,
    storage: :c_text(12),
    offset: 20,
    stride,
    indicator: Indicator { offset: 16 },
  },
  Binding {
    column: 2,
    storage: :decimal(2),
    offset: 8,
    stride,
    indicator: Indicator { offset: 4 },
  },
  Binding { column: 3, storage: :date, offset: 36, stride, indicator: Indicator { offset: 32 } },
]

// This stands in for a database driver.
fn query() -> Batch {
  var batch = Batch.new(columns)
  batch.add_row([:int(101), :text("Ann Lee"), :decimal(6_150_000), :date(19_782)])
  batch.add_row([:int(102), :text("Bo Diaz"), :null, :date(-1)])
  batch.add_row([:int(70_000), :text("Cy Young"), :decimal(4_800_050), :date(11_016)])
  batch.add_row([:int(104), :text("Dagny Sigríður Jónsdóttir"), :decimal(7_200_000), :null])
  batch.add_row([:int(105), :text("Eve Moss"), :decimal(5_500_000), :date(Int.max_value())])
  batch
}

fn describe(record: [u8]) -> Text {
  name = record[20..].cut(0).0.utf8_lossy()
  cents = Int.wrap(record.load_le64(8))
  has_salary = i32.wrap(record.load_le32(4)) != rowbind.null_marker
  salary = if has_salary { "{cents} cents" } else { "no salary" }
  "#{record.load_le16(0)} {name}, {salary}, {describe_hiring(record)}"
}

fn describe_hiring(record: [u8]) -> Text {
  if i32.wrap(record.load_le32(32)) == rowbind.null_marker { return "no hire date" }
  "hired {record.load_le16(40)}/{record.load_le16(38)}/{record.load_le16(36)}"
}

// Fetches the rest of a shortened value, through a small buffer.
fn rest_of(batch: Batch, problem: Problem, kept: Size) -> Text {
  var pieces = Pieces.open(batch, problem.row, problem.column, start: kept)
    else panic("a shortened value isn't null")
  var buffer = [u8(0); 8], rest = ""
  while pieces.fetch(edit buffer) is some(piece) {
    rest.add("[{buffer[..piece.size].utf8_lossy()}]")
  }

  rest
}

fn list_employees() -> List<Text> {
  plan = Plan.new(columns, bindings, capacity)
  batch = query()
  var cursor = Cursor.new(plan, batch), records = [u8(0); capacity * stride], lines = List<Text>()
  while cursor.fetch(edit records) is some(report) {
    for index, status in report.statuses {
      if status is not :failed { lines.push(describe(records[index * stride..][..stride])) }
    }

    for problem in report.problems {
      lines.push("  {problem}")
      if problem.trouble is :shortened(kept, _) {
        lines.push("  the rest is {rest_of(batch, problem, kept)}")
      }
    }
  }

  lines
}

fn main() {
  for line in list_employees() { Console.print(line) }
}
