// The Gregorian calendar, from 0001-01-01 to 9999-12-31. Nothing here has a branch, so it can run
// in vectors.
//
// The arithmetic counts years from March, which puts a leap day at its year's end.

import ./specs/moments { day_number, is_real_day }

// Days are counted from 1970-01-01.
pub const first_day = -719_162
pub const last_day = 2_932_896

// From 0000-03-01 to 1970-01-01.
const epoch = 719_468

const days_in_400_years = 146_097
const days_in_4_years = 1461

pub data Date { year: u32, month: u32, day: u32 }

// Whether the calendar has this day.
pub inline fn Date.is_real(self) -> Bool {
  claim result == is_real_day(@year, @month, @day)

  is_leap = @year & (if @year % 100 == 0 { 15 } else { 3 }) == 0

  // Odd months are the long ones until July, and even ones from August.
  length = if @month == 2 { 28 + u32(is_leap) } else { 30 + ((@month ^ (@month >> 3)) & 1) }
  (@year >= 1) & (@year <= 9999) & (@month >= 1) & (@month <= 12) & (@day >= 1) & (@day <= length)
}

// The answer is only right for a real date.
pub inline fn Date.days(self) -> i32 {
  claim if is_real_day(@year, @month, @day) {
    result == day_number(@year, @month, @day) and first_day <= result <= last_day
  }

  year = if @month > 2 { @year } else { @year -% 1 }
  months = if @month > 2 { @month -% 3 } else { @month + 9 }
  before_year = 365 *% year +% year / 4 -% year / 100 +% year / 400
  i32.wrap(before_year +% (153 *% months +% 2) / 5 +% @day -% (epoch + 1))
}

pub inline fn is_in_calendar(days: Int) -> Bool { (days >= first_day) & (days <= last_day) }

// The answer is only right for a day in the calendar.
pub inline fn date_of(days: Int) -> Date {
  claim if first_day <= days <= last_day {
    is_real_day(result.year, result.month, result.day)
      and day_number(result.year, result.month, result.day) == days
  }

  // Counting quarter days makes every fourth century a day longer, and then every fourth year.
  quarters = 4 * (u32.wrap(days +% epoch) & 0x3f_ffff) + 3
  century = quarters / days_in_400_years
  in_century = (quarters % days_in_400_years) | 3
  year = 100 * century + in_century / days_in_4_years
  in_year = in_century % days_in_4_years / 4

  // From March on, every five months have 153 days.
  fifths = 5 * in_year + 2
  months = fifths / 153
  Date {
    year: if months < 10 { year } else { year + 1 },
    month: if months < 10 { months + 3 } else { months -% 9 },
    day: fifths % 153 / 5 + 1,
  }
}
