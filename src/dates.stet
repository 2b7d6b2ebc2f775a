// Converts dates and timestamps, and fails where one doesn't fit.

import ./arena { Arena }
import ./binding { Places }
import ./date_formatting { spell_date, spell_timestamp }
import ./date_parsing { nanos_size, read_stamp }
import ./numbers { powers_of_ten }
import ./packed { Packed, pack }
import ./report { Trouble }
import ./specs/dated {
  Instant, instant_in, instant_of, is_delivered, is_refused, trouble_with, unit_of,
}
import ./stamp { Stamp, pack_count }

// How a column gives a moment.
pub type Source = days | micros | text

// How a field holds one.
pub type Form =
  | date
  | timestamp
  | unix_days
  | unix_time(Places)
  | date_text(room: Size)
  | timestamp_text(room: Size)

// Whether these are the bytes that a value has to be given.
pub spec fn Form.is_met(self, found: Instant?, value: Packed) -> Bool {
  opaque

  value.is_padded() and is_delivered(found, self, value.bytes())
}

// Only a date column is written as a date's text, and only a timestamp column as a timestamp's.
pub spec fn Form.takes(self, source: Source) -> Bool {
  (self is not :date_text(_) or source is :days)
    and (self is not :timestamp_text(_) or source is :micros)
}

// Converts a column's cell.
internal fn convert_date(cell: u64, arena: Arena, source: Source, form: Form) -> Packed
    fails Trouble {
  spec found =
    instant_of(source, if source is :text { :string(arena.value(cell)) } else { :number(cell) })

  proved require form.takes(source) and (source is not :text or arena.has(cell))
  claim if succeeds { form.is_met(found, result) }
  claim if fails Trouble(trouble) { is_refused(found, form, trouble) }

  (stamp, is_in_calendar) = match source {
    :days => Stamp.of_days(Int.wrap(cell))
    :micros => Stamp.of_micros(Int.wrap(cell))
    :text => return convert_text(arena.get(cell).trim(), form)
  }

  if not is_in_calendar { fail :date_out_of_range }
  pack_stamp(stamp, is_finer: false, form)
}

fn convert_text(text: [u8], form: Form) -> Packed fails Trouble {
  proved require form.takes(:text)
  claim if succeeds { form.is_met(instant_in(text), result) }
  claim if fails Trouble(trouble) { is_refused(instant_in(text), form, trouble) }

  head = pack(text.first_items(nanos_size))
  extra_places = text[head.size..]
  (stamp, is_date) = read_stamp(head.words, head.size)
  if not is_date or not extra_places.all(byte => byte.is_digit()) { fail :not_a_date }
  pack_stamp(stamp, is_finer: extra_places.any(byte => byte != '0'), form)
}

// `is_finer` says that the moment is part of a nanosecond after the stamp.
fn pack_stamp(stamp: Stamp, is_finer: Bool, form: Form) -> Packed fails Trouble {
  spec instant = Instant { nanos: stamp.since_1970(), has_more: is_finer }

  proved require stamp.is_sound()
  proved require if form is :date_text(_) { stamp.is_midnight() and not is_finer }
  proved require if form is :timestamp_text(_) { stamp.nanos % 1000 == 0 and not is_finer }
  claim if succeeds { form.is_met(instant, result) }
  claim if fails Trouble(trouble) { is_refused(instant, form, trouble) }

  match form {
    :unix_time(places) => pack_count(unix_time(stamp, is_finer, places))
    _ if is_finer => fail :inexact_time
    :date | :unix_days if not stamp.is_midnight() => fail :inexact_time
    :date => stamp.pack_date()
    :unix_days => stamp.pack_days()
    :timestamp => stamp.pack_timestamp()
    :date_text(room) => whole(spell_date(stamp.date), room)
    :timestamp_text(room) => whole(spell_timestamp(stamp), room)
  }
}

// A date is never shortened, since what was left might be another moment.
fn whole(text: Packed, room: Size) -> Packed fails Trouble {
  if text.size > room { fail :date_out_of_range }
  text
}

fn unix_time(stamp: Stamp, is_finer: Bool, places: Places) -> Int fails Trouble {
  spec instant = Instant { nanos: stamp.since_1970(), has_more: is_finer }

  proved require stamp.is_sound()
  claim if succeeds {
    trouble_with(instant, :unix_time(places)) is none
      and result * unit_of(:unix_time(places)) == instant.nanos
  }

  claim if fails Trouble(trouble) { is_refused(instant, :unix_time(places), trouble) }

  unit = Int(powers_of_ten[9 - places])
  count = i128(stamp.unix_seconds()) * Int(powers_of_ten[places]) + Int(stamp.nanos) / unit
  is_exact = Int(stamp.nanos) % unit == 0 and not is_finer

  // The count has been rounded down, so anything more is beyond the largest one.
  if count < Int.min_value() or count + Int(not is_exact) > Int.max_value() {
    fail :date_out_of_range
  }

  if not is_exact { fail :inexact_time }
  Int(count)
}
