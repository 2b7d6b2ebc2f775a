test "each half of a number is split into its digits" {
  for half in 0..10_000 {
    number = 10_000 * half + (9999 - half)
    expect (split_digits(u64(number)) | 0x3030_3030_3030_3030)
      == number.zero_pad(8).bytes.load_le64(0)
  }
}

test "everyday decimals aren't left to the exact form" {
  expect spell_decimal(-99_999_999, 2)
    == (Spelling { size: 10, head: "-999999.".bytes.load_le64(0), tail: 0x3939 }, true)
  expect not spell_decimal(each(100_000_000, 1 << 27, Int.min_value()), 2).1
}
