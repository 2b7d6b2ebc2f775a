// A user's program that calls each of the package's functions, and has claims that rest on theirs.
// The scripts release it with those claims and without them, so each has to stay on one line.

import rowbind { Batch, Binding, Cursor, Indicator, Pieces, Plan, Report, StandIn }

fn plan_for(name: Binding) -> Plan {
  claim if succeeds { result.capacity == 1 and name.column == 0 }

  Plan.new([:text], [name], capacity: 1)
}

fn refill(edit batch: Batch) {
  claim if succeeds { batch.size == 2 }

  batch.clear()
  batch.add_row([:text("Bartholomew")])
  batch.add_row([:null])
}

fn fetch_one(edit cursor: Cursor, edit record: [u8]) -> Report? {
  claim if fails { record == old record }

  cursor.fetch(edit record)
}

fn fetch_several(edit cursor: Cursor, edit buffers: [List<u8>]) -> Report? {
  claim if fails { buffers == old buffers }

  cursor.fetch_many(edit buffers)
}

fn fetch_rest(batch: Batch, start: Size, edit buffer: [u8]) -> Size {
  claim if fails { buffer == old buffer } else { start == 0 or batch.size > 0 }

  var pieces = Pieces.open(batch, 0, 0, start) else return 0
  pieces.fetch(edit buffer)?.size else 0
}

fn main() {
  plan = plan_for(Binding {
    column: 0,
    storage: :text(3),
    offset: 4,
    stride: 0,
    indicator: Indicator { offset: 0 },
    stand_in: StandIn.of(:text("n/a")),
  })

  var batch = Batch.new([:text])
  refill(edit batch)

  var cursor = Cursor.new(plan, batch), record = List.filled(plan.buffer_size(), u8(0))
  var buffers = List.filled(1, record), rest = [u8(0); 16]
  _ = fetch_one(edit cursor, edit record)
  _ = fetch_several(edit cursor, edit buffers)
  size = fetch_rest(batch, 3, edit rest)
  Console.print(concat([record[4..], rest[..size], " ", buffers[0][4..]]).utf8_lossy())
}
