// Says what a date means, in a column, in a text and in a field. These are README.md's rules, which
// the claims use. None of this runs, and it shares no arithmetic with the code that it judges.

pub const nanos_in_second = 1_000_000_000
pub const nanos_in_day = 86_400 * nanos_in_second

spec fn is_leap(year: Int) -> Bool { year % 4 == 0 and (year % 100 != 0 or year % 400 == 0) }

pub spec fn is_real_day(year: Int, month: Int, day: Int) -> Bool {
  opaque

  1 <= year <= 9999
    and 1 <= month <= 12
    and 1 <= day <= match month {
      2 => if is_leap(year) { 29 } else { 28 }
      4 | 6 | 9 | 11 => 30
      else => 31
    }
}

// Days since 1970-01-01.
pub spec fn day_number(year: Int, month: Int, day: Int) -> Int {
  opaque

  leap_day = if month > 2 and is_leap(year) { 1 } else { 0 }
  days_before(year) - days_before(1970) + days_before_month(month) + leap_day + day - 1
}

spec fn days_before(year: Int) -> Int {
  365 * (year - 1) + (year - 1) / 4 - (year - 1) / 100 + (year - 1) / 400
}

spec fn days_before_month(month: Int) -> Int {
  [0, 31, 59, 90, 120, 151, 181, 212, 243, 273, 304, 334].get(month - 1) else 0
}

pub spec data Parts {
  year: Int,
  month: Int,
  day: Int,
  hour: Int = 0,
  minute: Int = 0,
  second: Int = 0,
  nanos: Int = 0,
}

pub spec fn Parts.is_real(self) -> Bool {
  is_real_day(@year, @month, @day)
    and 0 <= @hour < 24
    and 0 <= @minute < 60
    and 0 <= @second < 60
    and 0 <= @nanos < nanos_in_second
}

// Nanoseconds since the midnight of 1970-01-01.
pub spec fn Parts.since_1970(self) -> Int {
  day_number(@year, @month, @day) * nanos_in_day
    + (3600 * @hour + 60 * @minute + @second) * nanos_in_second
    + @nanos
}

// Whether it has the form YYYY-MM-DD, perhaps with a time and its places, and is a real moment.
pub spec fn is_date_text(text: [u8]) -> Bool {
  has_date_form(text) and parts_in_text(text).is_real()
}

pub spec fn has_date_form(text: [u8]) -> Bool {
  (text.size == 10 or text.size == 19 or text.size > 20)
    and every at, byte in text { belongs_at(at, byte) }
}

pub spec fn belongs_at(at: Int, byte: u8) -> Bool {
  match at {
    4 | 7 => byte == '-'
    10 => byte == ' ' or byte == 'T'
    13 | 16 => byte == ':'
    19 => byte == '.'
    else => '0' <= byte <= '9'
  }
}

// This leaves out any places after the ninth.
pub spec fn parts_in_text(text: [u8]) -> Parts {
  Parts {
    year: 100 * two_digits(text, 0) + two_digits(text, 2),
    month: two_digits(text, 5),
    day: two_digits(text, 8),
    hour: two_digits(text, 11),
    minute: two_digits(text, 14),
    second: two_digits(text, 17),
    nanos: 10_000_000 * two_digits(text, 20)
      + 100_000 * two_digits(text, 22)
      + 1000 * two_digits(text, 24)
      + 10 * two_digits(text, 26)
      + digit_at(text, 28),
  }
}

spec fn two_digits(text: [u8], at: Int) -> Int { 10 * digit_at(text, at) + digit_at(text, at + 1) }

// What a text leaves out is 0.
pub spec fn digit_at(text: [u8], at: Int) -> Int {
  if 0 <= at < text.size { text[at] - '0' } else { 0 }
}

// The size of a timestamp's text, which has no trailing zeros, given the microseconds of its
// second.
pub spec fn text_size(micros: Int) -> Int {
  if micros % 10 != 0 { return 26 }
  if micros % 100 != 0 { return 25 }
  if micros % 1000 != 0 { return 24 }
  if micros % 10_000 != 0 { return 23 }
  if micros % 100_000 != 0 { return 22 }
  if micros != 0 { 21 } else { 19 }
}
