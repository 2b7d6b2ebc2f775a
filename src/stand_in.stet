// The value that a binding's field gets when its column is null.

import format
import ./batch { Kind, Value, can_hold, datum_for }

// A Value borrows its text and can hold a float, so a Binding that had one couldn't be kept in a
// cache or be a Map's key. This owns its text, and has a float's bits.
pub type StandIn =
  | int(Int)
  | decimal(Int)
  | float_bits(u64)
  | text(Text)
  | bytes(List<u8>)
  | date(Int)
  | timestamp(Int)

// It prints as the Value that it was made from, but with the sign that a float's -0 would lose.
StandIn is Shown {
  fn text(self) -> LogLine {
    match @value() {
      :float(number) if number.bits() == F64(-0.0).bits() => "float(-0)"
      value => "{value}"
    }
  }
}

// A type that chooses how it prints has to say that it's still saved by its parts.
pub StandIn is format.Coded

// A stand-in of null is the same as none.
pub fn StandIn.of(value: Value) -> StandIn? {
  claim (result is none) == (value is :null)
  claim if result is some(own) {
    datum_for(own.value()) == datum_for(value)
      and every kind: Kind { can_hold(kind, own.value()) == can_hold(kind, value) }
  }

  match value {
    :null => none
    :int(number) => :int(number)
    :decimal(units) => :decimal(units)
    :float(number) => :float_bits(number.bits())
    :text(text) => :text(text)
    :bytes(bytes) => :bytes(bytes)
    :date(days) => :date(days)
    :timestamp(micros) => :timestamp(micros)
  }
}

pub fn StandIn.value(self) -> Value {
  match self {
    :int(number) => :int(number)
    :decimal(units) => :decimal(units)
    :float_bits(bits) => :float(F64.from_bits(bits))
    :text(text) => :text(text)
    :bytes(bytes) => :bytes(bytes)
    :date(days) => :date(days)
    :timestamp(micros) => :timestamp(micros)
  }
}
