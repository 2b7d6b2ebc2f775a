// Says what a conversion has to stage for each value, whichever of its forms does the work. None of
// this runs.

import ../batch { Datum }
import ../conversion { Conversion }
import ../dates { Form }
import ../numbers { Limits }
import ../packed { Bytes32, Packed }
import ../plan { Step }
import ../report { Trouble }
import ./dated { instant_of, is_refused }
import ./rules { fits_float32, is_best_cut, keeps_zero_byte }

// What's waiting to be stored for one value. `word` has a number's bits, or the size that's kept of
// a text, and `words` has a packed value's bytes. A blank field will be all zeros.
pub spec data Staged { length: Int, word: u64, is_blank: Bool, words: Bytes32 = [0; 4] }

// Whether its values are staged as bytes in words. It doesn't ask Conversion.shape, so that a slip
// there can't change the claims too.
pub spec fn packs_bytes(conversion: Conversion) -> Bool {
  conversion is :format_decimal(_, _) | :format_float(_) | :date(_, _)
}

pub spec fn is_converted(step: Step, datum: Datum, staged: Staged, trouble: Trouble?) -> Bool {
  match (datum, step.conversion) {
    (:null, _) => (staged.is_blank or step.stand_in is not none)
      and staged.length == -1
      and trouble == null_trouble(step)
    (_, :date(source, form)) => if trouble is some(found) {
      is_refused(instant_of(source, datum), form, found) and staged.is_error()
    } else {
      0 <= staged.length <= 32 and form.is_met(instant_of(source, datum), Packed {
        size: staged.length,
        words: staged.words,
      })
    }
    (:string(value), :string(room, is_text, ends_at_zero)) =>
      is_cut(value, room, is_text, ends_at_zero, step.max_length, staged, trouble)
    (:number(cell), :integer(limits)) => is_scaled(step, Int.wrap(cell), 1, limits, staged, trouble)
    (:number(cell), :scale_up(factor)) =>
      is_scaled(step, Int.wrap(cell) * factor, 1, any_int, staged, trouble)
    (:number(cell), :scale_down(divisor, limits)) =>
      is_scaled(step, Int.wrap(cell), divisor, limits, staged, trouble)
    (:number(cell), :float(:single)) => is_narrowed(step, F64.from_bits(cell), staged, trouble)
    _ if trouble is some(found) =>
      found is :out_of_range | :inexact | :not_a_number and staged.is_error()
    (_, :float_to_units(_, limits) | :parse_units(_, limits)) =>
      staged.is_number(step) and limits.admits(staged.word)
    (_, :format_decimal(_, room) | :format_float(room)) => 0 <= staged.length <= min(room, 32)
    else => staged.is_number(step)
  }
}

pub spec fn null_trouble(step: Step) -> Trouble? {
  if step.placement.indicator is none { :null_without_indicator } else { none }
}

const any_int = Limits { low: Int.min_value(), high: u64(Int.max_value()) }

pub spec fn Staged.is_error(self) -> Bool { @is_blank and @length == -2 }
spec fn Staged.is_number(self, step: Step) -> Bool { @length == step.placement.field.span.width }

// Whether it's exactly units / divisor, or else the error that says why it can't be.
spec fn is_scaled(
  step: Step,
  units: Int,
  divisor: Int,
  limits: Limits,
  staged: Staged,
  trouble: Trouble?,
) -> Bool {
  require divisor >= 1

  if units % divisor != 0 { return trouble == :inexact and staged.is_error() }
  if not (limits.low <= units / divisor <= limits.high) {
    return trouble == :out_of_range and staged.is_error()
  }

  trouble is none and staged.is_number(step) and Int.wrap(staged.word) == units / divisor
}

spec fn is_narrowed(step: Step, number: F64, staged: Staged, trouble: Trouble?) -> Bool {
  if not fits_float32(number) { return trouble == :out_of_range and staged.is_error() }
  trouble is none and staged.is_number(step) and staged.word == F32(number).bits()
}

spec fn is_cut(
  value: [u8],
  room: Int,
  is_text: Bool,
  ends_at_zero: Bool,
  max_length: Int,
  staged: Staged,
  trouble: Trouble?,
) -> Bool {
  size = value.size
  if size > max_length {
    return trouble is some(:length_too_large(length)) and length == size and staged.is_error()
  }

  if ends_at_zero and keeps_zero_byte(value, room) {
    return trouble is some(:zero_byte(length)) and length == size and staged.is_error()
  }

  staged.length == size
    and if size <= room {
      trouble is none and staged.word == size
    } else {
      trouble is some(:shortened(kept, length))
        and length == size
        and kept == staged.word
        and kept >= room - 3
        and is_best_cut(value, kept, room, is_text)
    }
}
