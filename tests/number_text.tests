// A number that's bound to text is written whole if it fits, and is otherwise an error.

import rowbind { Storage, Value }
import ./helpers { Delivered, deliver, deliver_all, rejected }

fn whole(text: Str, width: Size) -> Delivered {
  Delivered { field: text.pad_end(width, '\0').into_bytes(), indicator: text.size, trouble: none }
}

test "a float's longest text" {
  longest = Value.float(-1.2345678901234567e-6)
  for storage in [Storage.text(25), :c_text(26), :text(40)] {
    expect deliver_all(:float, [longest], storage)
      == [whole("-0.0000012345678901234567", storage.width())]
  }

  for storage in [Storage.text(24), :c_text(25)] {
    expect deliver_all(:float, [longest], storage) == [rejected(:out_of_range, storage)]
  }
}

test "a decimal's longest text" {
  longest = Value.decimal(Int.min_value())
  expect deliver(:decimal(18), longest, :c_text(22)) == whole("-9.223372036854775808", 22)
  expect deliver(:decimal(18), longest, :c_text(21)) == rejected(:out_of_range, :c_text(21))
}
