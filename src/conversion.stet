// Chooses how a column's values become a field's bytes.

import ./batch { Kind, Scale }
import ./binding { Storage }
import ./dates { Form, Source }
import ./floats { Precision }
import ./numbers { Limits }
import ./specs/dated { form_for, source_for }
import ./specs/rules {
  can_bind, copies, highest, holds_text, holds_units, is_dated, lowest, places_in, places_of,
  room_in,
}

// A power of ten.
pub type Factor = Int where it >= 1

pub type Conversion =
  | integer(Limits)
  | scale_up(factor: Factor)
  | scale_down(divisor: Factor, limits: Limits)
  | int_to_float(Precision)
  | decimal_to_float(Scale, Precision)
  | float(Precision)
  | float_to_units(Scale, Limits)
  | parse_units(Scale, Limits)
  | parse_float(Precision)
  | format_decimal(scale: Scale, room: Size)
  | format_float(room: Size)
  | string(room: Size, is_text: Bool, ends_at_zero: Bool)  // C reads no further than a zero byte.
  | date(Source, Form)

// What a conversion stages for a value, besides its length.
pub type Shape =
  | number  // Its bits, in one word.
  | packed  // The bytes of a numeral or a date, in all of the words.
  | string  // How many of its bytes are kept, in one word. The bytes themselves aren't staged.

pub inline fn Conversion.shape(self) -> Shape {
  match self {
    :format_decimal(_, _) | :format_float(_) | :date(_, _) => :packed
    :string(_, _, _) => :string
    else => :number
  }
}

// Whether this is the conversion from that kind to that storage, with the storage's own limits.
pub spec fn Conversion.suits(self, kind: Kind, storage: Storage) -> Bool {
  is_exact = kind is :int | :decimal(_)
  extra_places = places_of(storage) - places_in(kind)
  match self {
    :integer(limits) => is_exact and extra_places == 0 and are_limits_of(limits, storage)
    :scale_up(factor) => is_exact and extra_places > 0 and factor == 10.power(extra_places)
    :scale_down(divisor, limits) => is_exact
      and extra_places < 0
      and divisor == 10.power(-extra_places)
      and are_limits_of(limits, storage)
    :int_to_float(precision) =>
      is_exact and places_in(kind) == 0 and is_precision_of(precision, storage)
    :decimal_to_float(scale, precision) =>
      kind == :decimal(scale) and scale > 0 and is_precision_of(precision, storage)
    :float(precision) => kind is :float and is_precision_of(precision, storage)
    :float_to_units(scale, limits) =>
      kind is :float and scale == places_of(storage) and are_limits_of(limits, storage)
    :parse_units(scale, limits) =>
      kind is :text and scale == places_of(storage) and are_limits_of(limits, storage)
    :parse_float(precision) => kind is :text and is_precision_of(precision, storage)
    :format_decimal(scale, room) =>
      is_exact and scale == places_in(kind) and holds_text(storage) and room == room_in(storage)
    :format_float(room) => kind is :float and holds_text(storage) and room == room_in(storage)
    :string(room, is_text, ends_at_zero) => copies(kind, storage)
      and room == room_in(storage)
      and is_text == (kind is :text)
      and ends_at_zero == (storage is :c_text(_))
    :date(source, form) =>
      is_dated(kind, storage) and source == source_for(kind) and form == form_for(kind, storage)
  }
}

spec fn are_limits_of(limits: Limits, storage: Storage) -> Bool {
  holds_units(storage) and limits.low == lowest(storage) and limits.high == highest(storage)
}

spec fn is_precision_of(precision: Precision, storage: Storage) -> Bool {
  storage == if precision is :single { :float32 } else { :float64 }
}

// Returns none if the column can't be bound to that storage.
pub fn choose(kind: Kind, storage: Storage) -> Conversion? {
  claim if result is some(chosen) { chosen.suits(kind, storage) }
  claim (result is not none) == can_bind(kind, storage)

  match kind {
    :int => from_decimal(0, storage)
    :decimal(scale) => from_decimal(scale, storage)
    :float => from_float(storage)
    :text => from_text(storage)
    :bytes => from_bytes(storage)
    :date => from_date(:days, storage)
    :timestamp => from_date(:micros, storage)
  }
}

fn from_decimal(scale: Scale, storage: Storage) -> Conversion? {
  if room_for_text(storage) is some(room) { return :format_decimal(scale, room) }
  if precision_of(storage) is some(precision) {
    return if scale == 0 { :int_to_float(precision) } else { :decimal_to_float(scale, precision) }
  }

  limits = try limits_of(storage)
  extra_places = scale_of(storage) - scale
  if extra_places > 0 { return :scale_up(10.pow(extra_places)) }
  if extra_places < 0 { return :scale_down(10.pow(-extra_places), limits) }
  :integer(limits)
}

fn from_float(storage: Storage) -> Conversion? {
  if room_for_text(storage) is some(room) { return :format_float(room) }
  if precision_of(storage) is some(precision) { return :float(precision) }
  :float_to_units(scale_of(storage), try limits_of(storage))
}

// Text is cut between characters even in a field of bytes, since its pieces can only start there.
fn from_text(storage: Storage) -> Conversion? {
  if storage is :bytes(width) { return :string(width, is_text: true, ends_at_zero: false) }
  if room_for_text(storage) is some(room) {
    return :string(room, is_text: true, ends_at_zero: storage is :c_text(_))
  }

  if form_of(storage) is some(form) { return :date(:text, form) }
  if precision_of(storage) is some(precision) { return :parse_float(precision) }
  :parse_units(scale_of(storage), try limits_of(storage))
}

fn from_bytes(storage: Storage) -> Conversion? {
  if storage is :bytes(width) { :string(width, is_text: false, ends_at_zero: false) } else { none }
}

fn from_date(source: Source, storage: Storage) -> Conversion? {
  room = room_for_text(storage) else return :date(source, try form_of(storage))
  :date(source, if source is :days { :date_text(room) } else { :timestamp_text(room) })
}

fn form_of(storage: Storage) -> Form? {
  match storage {
    :date => :date
    :timestamp => :timestamp
    :unix_days => :unix_days
    :unix_time(places) => :unix_time(places)
    else => none
  }
}

fn room_for_text(storage: Storage) -> Size? {
  match storage {
    :text(width) => width
    :c_text(width) => width - 1
    else => none
  }
}

table precision_of(storage: Storage) -> Precision? {
  :float32 => :single
  :float64 => :double
  else     => none
}

fn scale_of(storage: Storage) -> Scale {
  if storage is :decimal(scale) { scale } else { 0 }
}

table limits_of(storage: Storage) -> Limits? {
  :int8                 => Limits { low: -0x80, high: 0x7f }
  :int16                => Limits { low: -0x8000, high: 0x7fff }
  :int32                => Limits { low: -0x8000_0000, high: 0x7fff_ffff }
  :int64 or :decimal(_) => Limits { low: Int.min_value(), high: 0x7fff_ffff_ffff_ffff }
  :uint8                => Limits { low: 0, high: 0xff }
  :uint16               => Limits { low: 0, high: 0xffff }
  :uint32               => Limits { low: 0, high: 0xffff_ffff }
  :uint64               => Limits { low: 0, high: 0xffff_ffff_ffff_ffff }
  else                  => none
}
