// A moment on its way from a column to a field. Nothing here has a branch, so it can run in
// vectors.

import ./calendar { Date, date_of, first_day, is_in_calendar, last_day }

const seconds_in_day = 86_400
const micros_in_day = 86_400_000_000

pub data Time { hour: u32, minute: u32, second: u32 }

pub inline fn Time.is_real(self) -> Bool { (@hour < 24) & (@minute < 60) & (@second < 60) }

// It says when twice, by the calendar and as counts. A conversion only pays for the parts that its
// field needs, since the compiler drops the rest.
pub data Stamp {
  date: Date,
  days: i32,  // Since 1970-01-01.
  time: Time,
  seconds: u32,  // Since midnight.
  nanos: u32,
}

// The stamp is only right if it also returns true, which it does for any day in the calendar.
pub inline fn Stamp.of_days(days: Int) -> (Stamp, Bool) {
  (Stamp.at(days, 0, 0), is_in_calendar(days))
}

// The same, for a count of microseconds.
pub inline fn Stamp.of_micros(micros: Int) -> (Stamp, Bool) {
  elapsed = u64.wrap(micros -% first_day * micros_in_day)
  (days, rest) = split_days(elapsed)

  // A million is 64 × 15,625, and dividing by the 64 first leaves 32 bits.
  seconds = u32.wrap(rest >> 6) / 15_625
  nanos = (u32.wrap(rest) -% seconds *% 1_000_000) *% 1000
  (
    Stamp.at(Int.wrap(days) +% first_day, seconds, nanos),
    elapsed < (last_day + 1 - first_day) * micros_in_day,
  )
}

// The stamp is only right if the date and the time are real.
pub inline fn Stamp.of_parts(date: Date, time: Time, nanos: u32) -> Stamp {
  seconds = time.hour *% 3600 +% time.minute *% 60 +% time.second
  Stamp { date, days: date.days(), time, seconds, nanos }
}

// Divides microseconds into days and a remainder, for up to 2^59 of them. Vectors can't divide 64
// bits, so it multiplies the top 32 by a reciprocal, which comes out at most one day short.
inline fn split_days(micros: u64) -> (u64, u64) {
  days = (((micros >> 27) & 0xffff_ffff) * 1_708_031_858) >> 40
  rest = micros -% days * micros_in_day
  if rest < micros_in_day { (days, rest) } else { (days + 1, rest -% micros_in_day) }
}

inline fn Stamp.at(days: Int, seconds: u32, nanos: u32) -> Stamp {
  time = Time { hour: seconds / 3600, minute: seconds / 60 % 60, second: seconds % 60 }
  Stamp { date: date_of(days), days: i32.wrap(days), time, seconds, nanos }
}

pub inline fn Stamp.is_midnight(self) -> Bool { (@seconds | @nanos) == 0 }

// Whole seconds since the midnight of 1970-01-01.
pub inline fn Stamp.unix_seconds(self) -> Int { Int(@days) * seconds_in_day + @seconds }

// The bytes of a `:date` field, as a little-endian word.
pub inline fn Stamp.date_word(self) -> u64 {
  u64(@date.year) | u64(@date.month) << 16 | u64(@date.day) << 32
}

// The bytes of a `:timestamp` field.
pub inline fn Stamp.timestamp_words(self) -> (u64, u64) {
  (
    @date_word() | u64(@time.hour) <<% 48,
    u64(@time.minute) | u64(@time.second) << 16 | u64(@nanos) << 32,
  )
}
