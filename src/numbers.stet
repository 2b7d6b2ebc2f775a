// Converts numbers, and fails where one doesn't fit.

import ./report { Trouble }

// The values that an integer field can hold.
pub data Limits { low: Int, high: u64 }

pub inline fn Limits.fit(self, number: Int) -> Int fails Trouble {
  claim if @low <= number <= @high { succeeds and result == number } else { fails }

  if number < @low or number > Int(min(@high, u64(Int.max_value()))) { fail :out_of_range }
  number
}
