// How a programmer describes their records.

import format
import ./batch { Scale }
import ./report { Trouble }
import ./stand_in { StandIn }

// A field's size in bytes.
pub type Width = Size where it >= 1

// How many digits of a second's fraction a field holds.
pub type Places = Int where 0 <= it <= 9

// How a field is stored. Numbers are little-endian, and need no alignment.
pub type Storage =
  | int8
  | int16
  | int32
  | int64
  | uint8
  | uint16
  | uint32
  | uint64
  | float32
  | float64
  | decimal(Scale)     // An int64 that counts units of 10^-scale.
  | text(Width)        // UTF-8, padded with zeros.
  | c_text(Width)      // The same, but its last byte is always zero.
  | bytes(Width)       // Padded with zeros.
  | date               // The year, month and day, in 16 bits each.
  | timestamp          // Those, the hour, minute and second in 16 bits each, and nanoseconds in 32.
  | unix_days          // An int32 that counts days since 1970-01-01.
  | unix_time(Places)  // An int64 that counts 10^-places seconds since that day's midnight.

// The number of bytes that a field takes up.
pub fn Storage.width(self) -> Width {
  match self {
    :int8 | :uint8 => 1
    :int16 | :uint16 => 2
    :int32 | :uint32 | :float32 | :unix_days => 4
    :date => 6
    :int64 | :uint64 | :float64 | :decimal(_) | :unix_time(_) => 8
    :timestamp => 16
    :text(width) | :c_text(width) | :bytes(width) => width
  }
}

pub table IndicatorStorage | width: Size | max_length: Int {
  int16                    | 2           | 0x7fff
  int32                    | 4           | 0x7fff_ffff
  int64                    | 8           | 0x7fff_ffff_ffff_ffff
}

pub const null_marker = -1
pub const error_marker = -2

// A signed integer that gets the full length of a field's value in bytes, or one of those markers.
// Its stride and its buffer are its field's, unless they're given.
pub data Indicator {
  offset: Size,
  storage: IndicatorStorage = :int32,
  stride: Size? = none,
  buffer: Size? = none,
}

// Record n gets its value of the column at byte `offset + n * stride` of the buffer.
pub data Binding {
  column: Size,
  storage: Storage,
  offset: Size,
  stride: Size,
  indicator: Indicator? = none,
  buffer: Size = 0,
  // What the field gets for a null, in place of zeros.
  stand_in: StandIn? = none,
}

// Stet won't print an added package's record by its parts if it can hold a text, as a stand-in can.
// This gives the same words, and is a LogLine so that a log doesn't put them in quotes.
Binding is Shown {
  fn text(self) -> LogLine {
    Binding { column, storage, offset, stride, indicator, buffer, stand_in } = self
    place: LogLine = "column: {column}, storage: {storage}, offset: {offset}, stride: {stride}"
    "Binding \{ {place}, indicator: {indicator}, buffer: {buffer}, stand_in: {stand_in} }"
  }
}

// Every format still saves it by its parts, and not as that text.
pub Binding is format.Coded

// One of the two things that a binding writes, with that binding's position in the list.
pub type Target = field(Size) | indicator(Size)

pub fn Target.binding(self) -> Size {
  match self {
    :field(binding) | :indicator(binding) => binding
  }
}

Target is Shown {
  fn text(self) -> Text {
    match self {
      :field(binding) => "the field of binding {binding}"
      :indicator(binding) => "the indicator of binding {binding}"
    }
  }
}

pub data Overlap { first: Target, first_record: Size, second: Target, second_record: Size }

pub type BadBinding =
  | overlap(Overlap)
  | too_far(Target)
  | no_such_column(binding: Size)
  | no_conversion(binding: Size)
  | wrong_stand_in(binding: Size)
  | unfit_stand_in(binding: Size, trouble: Trouble)

BadBinding is Shown {
  fn text(self) -> Text {
    match self {
      :overlap(Overlap { first, first_record, second, second_record }) =>
        "{first} in record {first_record} overlaps {second} in record {second_record}"
      :too_far(target) => "{target} ends beyond the largest possible buffer"
      :no_such_column(binding) => "binding {binding} names a column that the results don't have"
      :no_conversion(binding) => "the storage of binding {binding} can't hold its kind of column"
      :wrong_stand_in(binding) => "the stand-in of binding {binding} isn't of its column's kind"
      :unfit_stand_in(binding, trouble) =>
        "the stand-in of binding {binding} can't be stored: {trouble}"
    }
  }
}
