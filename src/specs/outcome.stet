// Says what one value has to leave in its field, its indicator and the report. This is README.md's
// table of what gets written. None of this runs.

import ../batch { Datum, Kind, datum_for }
import ../binding { Binding }
import ../dates { Form }
import ../report { Trouble }
import ./dated { Instant, form_for, instant_of, is_delivered, is_refused, size_in, source_for }
import ./rules {
  copies, fits_float32, unsigned, highest, holds_text, holds_units, is_best_cut, is_dated,
  keeps_zero_byte, lowest, max_length_of, number_in, places_in, places_of, room_in, signed,
}

pub spec data Outcome { binding: Binding, field: [u8], indicator: [u8], trouble: Trouble? }

pub spec fn Outcome.is_for(self, kind: Kind, datum: Datum) -> Bool {
  @field.size == @binding.storage.width()
    and if datum is :null { @is_null(kind) } else { @is_value(kind, datum) }
}

// The outcome for a value that isn't null, which doesn't depend on any stand-in.
pub spec fn Outcome.is_value(self, kind: Kind, datum: Datum) -> Bool {
  opaque

  storage = @binding.storage
  match datum {
    _ if is_dated(kind, storage) =>
      @is_date(instant_of(source_for(kind), datum), form_for(kind, storage))
    :string(value) if copies(kind, storage) =>
      @is_copy_of(value, is_text: kind is :text) and @is_honest_in_c(value)
    :number(bits) if kind is :int | :decimal(_) and holds_units(storage) =>
      @is_exactly(Int.wrap(bits), places_in(kind))
    :number(bits) if kind is :float and storage is :float32 => @is_narrowed(F64.from_bits(bits))
    else => @is_some_number()
  }
}

// A stand-in only changes the field. The null is still marked, or else fails its row.
spec fn Outcome.is_null(self, kind: Kind) -> Bool {
  @indicates(-1)
    and @trouble == (if @binding.indicator is none { :null_without_indicator } else { none })
    and if @binding.stand_in is some(own) {
      field_alone(@binding, @field, none).is_value(kind, datum_for(own.value()))
    } else {
      @has_bytes([])
    }
}

// An outcome that leaves the binding's indicator out.
pub spec fn field_alone(binding: Binding, field: [u8], trouble: Trouble?) -> Outcome {
  Outcome { binding: Binding { ..binding, indicator: none }, field, indicator: [], trouble }
}

// Whether the binding's stand-in would have this trouble as a value of the column.
pub spec fn is_unfit(binding: Binding, kind: Kind, trouble: Trouble) -> Bool {
  opaque

  own = binding.stand_in else return false
  datum = datum_for(own.value())
  field = remains_of(datum, trouble, binding.storage.width())
  field_alone(binding, field, trouble).is_value(kind, datum)
}

// What a value with trouble leaves in a field.
pub spec fn remains_of(datum: Datum, trouble: Trouble, width: Int) -> [u8] {
  kept = if trouble is :shortened(size, _) { size } else { 0 }
  range_list(0, width).map(at => if at < kept { datum.bytes().get(at) else 0 } else { 0 })
}

// Text and bytes are whole, or else as much as fits, and always come with their full length.
// Whatever the storage, a value is only cut where Pieces.open can go on.
spec fn Outcome.is_copy_of(self, value: [u8], is_text: Bool) -> Bool {
  if value.size > max_length_of(@binding) {
    return @trouble is some(:length_too_large(length)) and length == value.size and @is_blank(-2)
  }

  room = room_in(@binding.storage)
  if @binding.storage is :c_text(_) and keeps_zero_byte(value, room) {
    return @trouble is some(:zero_byte(length)) and length == value.size and @is_blank(-2)
  }

  if value.size <= room {
    return @trouble is none and @has_bytes(value) and @indicates(value.size)
  }

  @trouble is some(:shortened(kept, length))
    and length == value.size
    and kept >= room - 3
    and is_best_cut(value, kept, room, is_text)
    and @has_bytes(value[..kept])
    and @indicates(value.size)
}

// C reads a field up to its first zero byte, and must find just what the report says was delivered.
spec fn Outcome.is_honest_in_c(self, text: [u8]) -> Bool {
  if @binding.storage is not :c_text(_) { return true }
  end = @field.find(0) else return false
  match @trouble {
    none => @field[..end] == text
    some(:shortened(kept, _)) => end == kept and @field[..end].is_prefix_of(text)
    else => end == 0
  }
}

// The field has the very number units / 10^places, or else the error that says why it can't.
spec fn Outcome.is_exactly(self, units: Int, places: Int) -> Bool {
  storage = @binding.storage
  scaled = units * 10.power(max(places_of(storage) - places, 0))
  divisor = 10.power(max(places - places_of(storage), 0))
  if scaled % divisor != 0 { return @trouble == :inexact and @is_blank(-2) }
  if not (lowest(storage) <= scaled / divisor <= highest(storage)) {
    return @trouble == :out_of_range and @is_blank(-2)
  }

  @trouble is none and number_in(@field, storage) == scaled / divisor and @indicates(@field.size)
}

spec fn Outcome.is_narrowed(self, number: F64) -> Bool {
  if not fits_float32(number) { return @trouble == :out_of_range and @is_blank(-2) }
  @trouble is none and unsigned(@field) == F32(number).bits() and @indicates(4)
}

// The field has the very moment that the column has, or else the error that says why it can't.
spec fn Outcome.is_date(self, found: Instant?, form: Form) -> Bool {
  if @trouble is some(trouble) { return is_refused(found, form, trouble) and @is_blank(-2) }
  size = size_in(form, found?.nanos else 0)
  size <= @field.size
    and is_delivered(found, form, @field[..size])
    and @has_bytes(@field[..size])
    and @indicates(size)
}

// This doesn't say which number a float or a numeral gives, but an error is always marked as one.
spec fn Outcome.is_some_number(self) -> Bool {
  if @trouble is some(trouble) {
    return trouble is :out_of_range | :inexact | :not_a_number and @is_blank(-2)
  }

  if not holds_text(@binding.storage) { return @indicates(@field.size) }
  @binding.indicator is none or 0 <= signed(@indicator) <= room_in(@binding.storage)
}

spec fn Outcome.is_blank(self, marker: Int) -> Bool { @has_bytes([]) and @indicates(marker) }

// Whether the field has these bytes, and then only zeros.
spec fn Outcome.has_bytes(self, bytes: [u8]) -> Bool {
  every at, byte in @field { byte == (bytes.get(at) else 0) }
}

spec fn Outcome.indicates(self, number: Int) -> Bool {
  @binding.indicator is none or signed(@indicator) == number
}
