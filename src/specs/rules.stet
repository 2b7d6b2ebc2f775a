// Says what each storage can hold. These are README.md's rules, which the claims use. None of this
// runs, and it shares nothing with the code that it judges, apart from each storage's width and
// each value's kind.

import ../batch { Kind, can_hold }
import ../binding { Binding, Storage }

pub spec fn holds_text(storage: Storage) -> Bool { storage is :text(_) | :c_text(_) }

spec fn holds_dates(storage: Storage) -> Bool {
  storage is :date | :timestamp | :unix_days | :unix_time(_)
}

// Whether it's an integer or a decimal.
pub spec fn holds_units(storage: Storage) -> Bool {
  storage is not :float32 | :float64 | :text(_) | :c_text(_) | :bytes(_)
    and not holds_dates(storage)
}

// Whether a column's bytes go into the field as they are.
pub spec fn copies(kind: Kind, storage: Storage) -> Bool {
  if storage is :bytes(_) { kind is :text | :bytes } else { kind is :text and holds_text(storage) }
}

// Whether a column's values go into the field as dates or timestamps.
pub spec fn is_dated(kind: Kind, storage: Storage) -> Bool {
  if holds_text(storage) {
    kind is :date | :timestamp
  } else {
    holds_dates(storage) and kind is :date | :timestamp | :text
  }
}

pub spec fn can_bind(kind: Kind, storage: Storage) -> Bool {
  match kind {
    :int | :decimal(_) | :float => storage is not :bytes(_) and not holds_dates(storage)
    :text => true
    :bytes => storage is :bytes(_)
    :date | :timestamp => is_dated(kind, storage)
  }
}

// Whether the binding's stand-in, if it has one, is a value that the column could have.
pub spec fn has_right_kind(binding: Binding, kind: Kind) -> Bool {
  if binding.stand_in is some(own) { can_hold(kind, own.value()) } else { true }
}

// How many bytes of a text a field has room for.
pub spec fn room_in(storage: Storage) -> Int {
  storage.width() - if storage is :c_text(_) { 1 } else { 0 }
}

// Whether a value can be cut before this byte. In UTF-8, a byte 10xxxxxx continues a character.
pub spec fn can_cut(value: [u8], at: Int, is_text: Bool) -> Bool {
  0 <= at <= value.size and (not is_text or at == value.size or value[at] & 0xc0 != 0x80)
}

// Whether the first `kept` bytes are as much of a value as fits.
pub spec fn is_best_cut(value: [u8], kept: Int, room: Int, is_text: Bool) -> Bool {
  kept <= room
    and can_cut(value, kept, is_text)
    and every at in kept + 1..=room { not can_cut(value, at, is_text) }
}

// Whether there's a zero byte in as much of a text as fits.
pub spec fn keeps_zero_byte(text: [u8], room: Int) -> Bool {
  claim if text.size <= room { result == text.has(0) }

  prove if text.size <= room {
    is_best_cut(text, text.size, room, true) and text[..text.size] == text
  }

  any kept in 0..=room { is_best_cut(text, kept, room, true) and text[..kept].has(0) }
}

pub spec fn places_in(kind: Kind) -> Int {
  if kind is :decimal(scale) { scale } else { 0 }
}

pub spec fn places_of(storage: Storage) -> Int {
  if storage is :decimal(scale) { scale } else { 0 }
}

// The range of an integer, or of a decimal's units, follows from its width and its sign.
pub spec fn lowest(storage: Storage) -> Int {
  if storage is :uint8 | :uint16 | :uint32 | :uint64 { 0 } else { -patterns(storage.width()) / 2 }
}

pub spec fn highest(storage: Storage) -> Int { lowest(storage) + patterns(storage.width()) - 1 }

// A float may be rounded, but not to infinity or to zero.
pub spec fn fits_float32(number: F64) -> Bool {
  (F32(number).is_finite() or not number.is_finite()) and (F32(number) != 0.0 or number == 0.0)
}

// The longest length that a binding's indicator can say. With none, there's no limit in practice.
pub spec fn max_length_of(binding: Binding) -> Int {
  patterns(binding.indicator?.storage.width else 8) / 2 - 1
}

// How many different numbers fit in 1, 2, 4 or 8 bytes.
pub spec fn patterns(width: Int) -> Int {
  match width {
    1 => 1 << 8
    2 => 1 << 16
    4 => 1 << 32
    else => 1 << 64
  }
}

// The little-endian number in 1, 2, 4 or 8 bytes.
pub spec fn unsigned(bytes: [u8]) -> Int {
  match bytes.size {
    1 => bytes[0]
    2 => bytes.load_le16(0)
    4 => bytes.load_le32(0)
    8 => bytes.load_le64(0)
    else => 0
  }
}

pub spec fn signed(bytes: [u8]) -> Int {
  count = patterns(bytes.size)
  if unsigned(bytes) < count / 2 { unsigned(bytes) } else { unsigned(bytes) - count }
}

// What an application reads from an integer's field, or a decimal's.
pub spec fn number_in(field: [u8], storage: Storage) -> Int {
  if lowest(storage) < 0 { signed(field) } else { unsigned(field) }
}
