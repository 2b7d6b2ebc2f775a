// Converts dates and timestamps, and fails where one doesn't fit.

import ./binding { Places }
import ./numbers { powers_of_ten }
import ./packed { Packed }
import ./report { Trouble }
import ./stamp { Stamp }

// How a column gives a moment.
pub type Source = days | micros

// How a field holds one.
pub type Form = date | timestamp | unix_days | unix_time(Places)

pub fn convert_count(count: Int, source: Source, form: Form) -> Packed fails Trouble {
  (stamp, is_in_calendar) = match source {
    :days => Stamp.of_days(count)
    :micros => Stamp.of_micros(count)
  }

  if not is_in_calendar { fail :date_out_of_range }
  pack_stamp(stamp, form)
}

fn pack_stamp(stamp: Stamp, form: Form) -> Packed fails Trouble {
  match form {
    :date | :unix_days if not stamp.is_midnight() => fail :inexact_time
    :date => Packed { size: 6, words: [stamp.date_word(), 0, 0, 0] }
    :unix_days => Packed { size: 4, words: [u32.wrap(stamp.days), 0, 0, 0] }
    :timestamp => {
      (head, tail) = stamp.timestamp_words()
      Packed { size: 16, words: [head, tail, 0, 0] }
    }
    :unix_time(places) => Packed { size: 8, words: [u64.wrap(unix_time(stamp, places)), 0, 0, 0] }
  }
}

fn unix_time(stamp: Stamp, places: Places) -> Int fails Trouble {
  unit = Int(powers_of_ten[9 - places])
  count = i128(stamp.unix_seconds()) * Int(powers_of_ten[places]) + Int(stamp.nanos) / unit
  is_exact = Int(stamp.nanos) % unit == 0

  // The count has been rounded down, so anything more is beyond the largest one.
  if count < Int.min_value() or count + Int(not is_exact) > Int.max_value() {
    fail :date_out_of_range
  }

  if not is_exact { fail :inexact_time }
  Int(count)
}
