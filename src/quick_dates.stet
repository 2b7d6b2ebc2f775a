// The quick forms of the conversions in dates.stet. They have no branches, so they can run in
// vectors. Each returns a field's bytes, and whether it's sure that the exact form would too.

import ./arena { Arena, Handle, short_size_of, start_of }
import ./batch { Lane, page_size }
import ./binding { Places }
import ./date_formatting { spell_date, spell_timestamp }
import ./date_parsing { date_size, read_stamp }
import ./dates { Form }
import ./lanes { Lanes, Words }
import ./numbers { powers_of_ten }
import ./packed { Packed, bytes_in, has_bytes }
import ./proofs/date_text { has_no_whitespace }
import ./specs/dated { Instant, instant_in }
import ./specs/moments { nanos_in_second }
import ./stamp { Stamp, pack_count }

spec fn is_right(stamp: Stamp, form: Form, value: Packed) -> Bool {
  not stamp.is_sound() or form.is_met(Instant { nanos: stamp.since_1970() }, value)
}

pub inline fn to_date(stamp: Stamp) -> (Packed, Bool) {
  claim if result.1 { is_right(stamp, :date, result.0) }

  (stamp.pack_date(), stamp.is_midnight())
}

pub inline fn to_unix_days(stamp: Stamp) -> (Packed, Bool) {
  claim if result.1 { is_right(stamp, :unix_days, result.0) }

  (stamp.pack_days(), stamp.is_midnight())
}

pub inline fn to_timestamp(stamp: Stamp) -> (Packed, Bool) {
  claim if result.1 { is_right(stamp, :timestamp, result.0) }

  (stamp.pack_timestamp(), true)
}

pub inline fn to_date_text(stamp: Stamp, room: Size) -> (Packed, Bool) {
  claim if result.1 { is_right(stamp, :date_text(room), result.0) }

  text = spell_date(stamp.date)
  prove if stamp.is_sound() and stamp.is_midnight() {
    instant_in(text.bytes()) == Instant { nanos: stamp.since_1970() }
  }

  (text, stamp.is_midnight() & (date_size <= room))
}

pub inline fn to_timestamp_text(stamp: Stamp, room: Size) -> (Packed, Bool) {
  claim if result.1 and stamp.nanos % 1000 == 0 { is_right(stamp, :timestamp_text(room), result.0) }

  text = spell_timestamp(stamp)
  prove if stamp.is_sound() and stamp.nanos % 1000 == 0 {
    instant_in(text.bytes()) == Instant { nanos: stamp.since_1970() }
  }

  (text, text.size <= room)
}

// What a `:unix_time` field counts. Up to `most_seconds` from 1970, a count is sure to fit.
pub type Unit {
  pub readonly places: Places,
  nanos: u32,
  per_second: Int,
  reciprocal: u32,
  most_seconds: Int,
}
  claim @nanos == 10.power(9 - @places) and @nanos * @per_second == nanos_in_second
  claim (@most_seconds + 1) * @per_second <= Int.max_value()

pub inline fn Unit.new(places: Places) -> Unit {
  (nanos, per_second) = (u32(powers_of_ten[9 - places]), Int(powers_of_ten[places]))
  most_seconds = Int.max_value() / per_second - 1
  Unit { places, nanos, per_second, reciprocal: (1 << 30) / nanos + 1, most_seconds }
}

// The quotient is only a guess, until it has been multiplied back.
pub inline fn to_unix_time(stamp: Stamp, unit: Unit) -> (Packed, Bool) {
  claim if result.1 { is_right(stamp, :unix_time(unit.places), result.0) } by { cases unit.places }

  seconds = stamp.unix_seconds()
  units = u32.wrap((u64(stamp.nanos) * u64(unit.reciprocal)) >> 30)
  is_exact = u64(units) * u64(unit.nanos) == stamp.nanos
  (
    pack_count(seconds *% unit.per_second +% Int(units)),
    is_exact & (seconds.abs() <= unit.most_seconds),
  )
}

// Returns the first n words of each lane's text, which may run on into the arena's margin.
pub inline fn gather<n>(lanes: Lanes, handles: Words, arena: Arena) -> [Words; n] {
  claim every lane in lanes.first..lanes.end { starts_with<n>(result, lane, handles[lane], arena) }

  var words = [[u64(0); page_size]; n]
  for lane in lanes.first..lanes.end {
    start = arena.bytes[start_of(handles[lane])..][..8 * n]
    for index in 0..n { words[index][lane] = start.load_le64(8 * index) }
  }

  words
}

spec fn starts_with<n>(words: [Words; n], lane: Lane, handle: Handle, arena: Arena) -> Bool {
  every index in 0..n {
    arena.bytes.le64(start_of(handle) + 8 * index) == words[index][lane]
  }
}

// Reads a lane's text. With two words it only knows dates, and with four it knows times too.
pub inline fn read_gathered<n>(words: [Words; n], lane: Lane, handle: Handle) -> (Stamp, Bool) {
  claim every arena: Arena {
    if result.1 and arena.has(handle) and starts_with<n>(words, lane, handle, arena) {
      result.0.is_sound()
        and instant_in(arena.value(handle).trim()) == Instant { nanos: result.0.since_1970() }
    }
  }

  // A loop here would keep the caller's out of the vectors.
  (third, fourth) = if n == 2 { (u64(0), u64(0)) } else { (words[n - 2][lane], words[n - 1][lane]) }
  own = [words[0][lane], words[1][lane], third, fourth]
  size = if n == 2 { date_size } else { short_size_of(handle) }
  (stamp, is_date) = read_stamp(own, size)
  spec text = bytes_in(own, size)
  proof has_no_whitespace(text)
  prove every arena: Arena {
    if is_date
        and size == short_size_of(handle)
        and arena.has(handle)
        and starts_with<n>(words, lane, handle, arena) {
      arena.value(handle) == text
    }
  } by {
    has_bytes(own, arena.bytes, start_of(handle), size)
  }

  (stamp, is_date & (size == short_size_of(handle)))
}
