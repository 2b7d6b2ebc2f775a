// A user's program that prints and logs bindings, and ends with a failure that holds one.

import rowbind { Binding, Indicator, StandIn, Value }

data Named { name: Text, binding: Binding }
data Refused { binding: Binding }

const id = Binding { column: 0, storage: :int32, offset: 0, stride: 16 }

const name = Binding {
  column: 1,
  storage: :c_text(8),
  offset: 8,
  stride: 16,
  indicator: Indicator { offset: 4, storage: :int16, stride: 2 },
  buffer: 3,
}

fn main() {
  Console.print("{id}")
  Console.print("{[id, name]}")
  Console.print("{Named { name: "id", binding: id }}")
  Log.line("can't use {name}")

  stand_ins: List<Value> = [
    :int(-1),
    :int(0),
    :date(0),
    :timestamp(0),
    :decimal(1999),
    :float(2.5),
    :float(0.0),
    :float(-0.0),
    :text("n/a"),
    :text("two\nlines"),
    :bytes([0, 255]),
  ]
  for value in stand_ins {
    Console.print("{Binding { ..id, stand_in: StandIn.of(value) }}")
  }

  fail Refused { binding: id }
}
