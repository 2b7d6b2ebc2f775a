// A moment on its way from a column to a field. Nothing here has a branch, so it can run in
// vectors.

import ./calendar { Date, date_of, first_day, is_in_calendar, last_day }
import ./packed { Packed }
import ./specs/dated { parts_in_field }
import ./specs/moments { Parts, day_number, nanos_in_day, nanos_in_second }
import ./specs/rules { signed }

const seconds_in_day = 86_400
const micros_in_day = 86_400_000_000

pub data Time { hour: u32, minute: u32, second: u32 }

pub inline fn Time.is_real(self) -> Bool { (@hour < 24) & (@minute < 60) & (@second < 60) }

// It says when twice, by the calendar and as counts. A conversion only pays for the parts that its
// field needs, since the compiler drops the rest.
pub data Stamp {
  date: Date,
  days: i32,  // Since 1970-01-01.
  time: Time,
  seconds: u32,  // Since midnight.
  nanos: u32,
}

pub spec fn Stamp.parts(self) -> Parts { parts_of(@date, @time, @nanos) }

pub spec fn parts_of(date: Date, time: Time, nanos: u32) -> Parts {
  Parts {
    year: date.year,
    month: date.month,
    day: date.day,
    hour: time.hour,
    minute: time.minute,
    second: time.second,
    nanos,
  }
}

// Whether it's a real moment, and says the same both ways.
pub spec fn Stamp.is_sound(self) -> Bool {
  @parts().is_real()
    and first_day <= @days <= last_day
    and @days == day_number(@date.year, @date.month, @date.day)
    and @seconds == 3600 * @time.hour + 60 * @time.minute + @time.second
}

pub spec fn Stamp.since_1970(self) -> Int {
  @days * nanos_in_day + @seconds * nanos_in_second + @nanos
}

// The stamp is only right if it also returns true, which it does for any day in the calendar.
pub inline fn Stamp.of_days(days: Int) -> (Stamp, Bool) {
  claim result.1 == (first_day <= days <= last_day)
  claim if result.1 {
    result.0.is_sound() and result.0.since_1970() == days * nanos_in_day
  }

  (Stamp.at(days, 0, 0), is_in_calendar(days))
}

// The same, for a count of microseconds.
pub inline fn Stamp.of_micros(micros: Int) -> (Stamp, Bool) {
  claim result.1 == (first_day * micros_in_day <= micros < (last_day + 1) * micros_in_day)
  claim if result.1 {
    result.0.is_sound() and result.0.since_1970() == micros * 1000
  }

  elapsed = u64.wrap(micros -% first_day * micros_in_day)
  (days, rest) = split_days(elapsed)

  // A million is 64 × 15,625, and dividing by the 64 first leaves 32 bits.
  seconds = u32.wrap(rest >> 6) / 15_625
  nanos = (u32.wrap(rest) -% seconds *% 1_000_000) *% 1000
  (
    Stamp.at(Int.wrap(days) +% first_day, seconds, nanos),
    elapsed < (last_day + 1 - first_day) * micros_in_day,
  )
}

// The stamp is only right if the date and the time are real.
pub inline fn Stamp.of_parts(date: Date, time: Time, nanos: u32) -> Stamp {
  claim result.date == date and result.time == time and result.nanos == nanos
  claim if result.parts().is_real() { result.is_sound() }

  seconds = time.hour *% 3600 +% time.minute *% 60 +% time.second
  Stamp { date, days: date.days(), time, seconds, nanos }
}

// Divides microseconds into days and a remainder, for up to 2^59 of them. Vectors can't divide 64
// bits, so it multiplies the top 32 by a reciprocal, which comes out at most one day short.
inline fn split_days(micros: u64) -> (u64, u64) {
  claim if micros < 1 << 59 {
    result.0 * micros_in_day + result.1 == micros and result.1 < micros_in_day
  }

  days = (((micros >> 27) & 0xffff_ffff) * 1_708_031_858) >> 40
  rest = micros -% days * micros_in_day
  if rest < micros_in_day { (days, rest) } else { (days + 1, rest -% micros_in_day) }
}

inline fn Stamp.at(days: Int, seconds: u32, nanos: u32) -> Stamp {
  time = Time { hour: seconds / 3600, minute: seconds / 60 % 60, second: seconds % 60 }
  Stamp { date: date_of(days), days: i32.wrap(days), time, seconds, nanos }
}

pub inline fn Stamp.is_midnight(self) -> Bool { (@seconds | @nanos) == 0 }

// Whole seconds since the midnight of 1970-01-01.
pub inline fn Stamp.unix_seconds(self) -> Int { Int(@days) * seconds_in_day + @seconds }

pub inline fn Stamp.pack_date(self) -> Packed {
  claim if @is_sound() {
    result.is_padded()
      and parts_in_field(result.bytes())
        == Parts { year: @date.year, month: @date.month, day: @date.day }
  }

  word = u64(@date.year) | u64(@date.month) << 16 | u64(@date.day) << 32
  Packed { size: 6, words: [word, 0, 0, 0] }
}

pub inline fn Stamp.pack_timestamp(self) -> Packed {
  claim if @is_sound() {
    result.is_padded() and parts_in_field(result.bytes()) == @parts()
  }

  head = @pack_date().words[0] | u64(@time.hour) <<% 48
  tail = u64(@time.minute) | u64(@time.second) << 16 | u64(@nanos) << 32
  Packed { size: 16, words: [head, tail, 0, 0] }
}

pub inline fn Stamp.pack_days(self) -> Packed {
  claim result.is_padded() and signed(result.bytes()) == @days

  Packed { size: 4, words: [u32.wrap(@days), 0, 0, 0] }
}

pub inline fn pack_count(count: Int) -> Packed {
  claim result.is_padded() and signed(result.bytes()) == count

  Packed { size: 8, words: [u64.wrap(count), 0, 0, 0] }
}
