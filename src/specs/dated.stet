// Says what a date has to leave in each kind of field, or else which problem it has. None of this
// runs.

import ../batch { Datum, Kind }
import ../binding { Storage }
import ../dates { Form, Source }
import ../report { Trouble }
import ./moments {
  Parts, day_number, is_date_text, nanos_in_day, nanos_in_second, parts_in_text, text_size,
}
import ./rules { room_in, signed }

// So many nanoseconds after the midnight of 1970-01-01, and perhaps part of another.
pub spec data Instant { nanos: Int, has_more: Bool = false }

// Returns none for a text that isn't a date.
pub spec fn instant_of(source: Source, datum: Datum) -> Instant? {
  match (source, datum) {
    (:days, :number(bits)) => Instant { nanos: Int.wrap(bits) * nanos_in_day }
    (:micros, :number(bits)) => Instant { nanos: Int.wrap(bits) * 1000 }
    (:text, :string(text)) => instant_in(text.trim())
    else => none
  }
}

pub spec fn instant_in(text: [u8]) -> Instant? {
  opaque

  if not is_date_text(text) { return none }
  has_more = any at in 29..text.size { text[at] != '0' }
  Instant { nanos: parts_in_text(text).since_1970(), has_more }
}

// The first problem that applies.
pub spec fn trouble_with(found: Instant?, form: Form) -> Trouble? {
  instant = found else return :not_a_date
  if not is_in_range(instant, form) { return :date_out_of_range }
  if instant.has_more or instant.nanos % unit_of(form) != 0 { :inexact_time } else { none }
}

spec fn is_in_range(instant: Instant, form: Form) -> Bool {
  nanos = instant.nanos
  day_number(1, 1, 1) * nanos_in_day <= nanos < (day_number(9999, 12, 31) + 1) * nanos_in_day
    and match form {
      :unix_time(_) => Int.min_value() * unit_of(form) <= nanos
        and nanos + Int(instant.has_more) <= Int.max_value() * unit_of(form)
      :date_text(room) | :timestamp_text(room) => size_in(form, nanos) <= room
      else => true
    }
}

// The nanoseconds in the least time that a field can hold.
pub spec fn unit_of(form: Form) -> Int {
  claim result >= 1

  match form {
    :date | :unix_days | :date_text(_) => nanos_in_day
    :timestamp => 1
    :timestamp_text(_) => 1000
    :unix_time(places) => 10.power(9 - places)
  }
}

// The length that the indicator gets.
pub spec fn size_in(form: Form, nanos: Int) -> Int {
  match form {
    :date => 6
    :timestamp => 16
    :unix_days => 4
    :unix_time(_) => 8
    :date_text(_) => 10
    :timestamp_text(_) => text_size(nanos.floor_mod(nanos_in_second) / 1000)
  }
}

// Whether an application that reads these bytes finds a real moment, and the very one that's meant.
pub spec fn shows(bytes: [u8], form: Form, nanos: Int) -> Bool {
  bytes.size == size_in(form, nanos) and match form {
    :date | :timestamp =>
      parts_in_field(bytes).is_real() and parts_in_field(bytes).since_1970() == nanos
    :unix_days | :unix_time(_) => signed(bytes) * unit_of(form) == nanos
    :date_text(_) | :timestamp_text(_) =>
      instant_in(bytes) == Instant { nanos } and bytes.get(10) != 'T'
  }
}

pub spec fn parts_in_field(bytes: [u8]) -> Parts {
  Parts {
    year: bytes.le16(0) else 0,
    month: bytes.le16(2) else 0,
    day: bytes.le16(4) else 0,
    hour: bytes.le16(6) else 0,
    minute: bytes.le16(8) else 0,
    second: bytes.le16(10) else 0,
    nanos: bytes.le32(12) else 0,
  }
}

// Whether a value has no problem, and these are its bytes.
pub spec fn is_delivered(found: Instant?, form: Form, bytes: [u8]) -> Bool {
  opaque

  claim if result {
    bytes.size == size_in(form, found?.nanos else 0)
      and 4 <= bytes.size <= match form {
        :date_text(room) | :timestamp_text(room) => room
        else => size_in(form, 0)
      }
  }

  found is some(instant) and trouble_with(found, form) is none and shows(bytes, form, instant.nanos)
}

// Whether this is a value's problem.
pub spec fn is_refused(found: Instant?, form: Form, trouble: Trouble) -> Bool {
  opaque

  trouble_with(found, form) == trouble
}

pub spec fn source_for(kind: Kind) -> Source {
  match kind {
    :date => :days
    :timestamp => :micros
    else => :text
  }
}

pub spec fn form_for(kind: Kind, storage: Storage) -> Form {
  match storage {
    :date => :date
    :timestamp => :timestamp
    :unix_days => :unix_days
    :unix_time(places) => :unix_time(places)
    _ if kind is :date => :date_text(room_in(storage))
    else => :timestamp_text(room_in(storage))
  }
}
