// A slow and obvious version of a fetch, which goes a value at a time and shares no code with the
// package.

import rowbind {
  Binding, IndicatorStorage, Kind, Problem, StandIn, Status, Storage, Trouble, Value,
}
import time

// A buffer and an offset in it.
pub type Address = (Int, Int)

pub table width_of(storage: Storage) -> Int {
  :int8 or :uint8                             => 1
  :int16 or :uint16                           => 2
  :int32 or :uint32 or :float32 or :unix_days => 4
  :date                                       => 6
  :timestamp                                  => 16
  :text(width) or :c_text(width) or :bytes(width) => width
  else                                        => 8
}

table indicator_width(storage: IndicatorStorage) -> Int {
  :int16 => 2
  :int32 => 4
  :int64 => 8
}

// The addresses of a field's bytes, and then those of its indicator.
pub fn addresses(binding: Binding, record: Int) -> List<Address> {
  start = binding.offset + record * binding.stride
  field = List.filled_by(width_of(binding.storage), byte => (Int(binding.buffer), start + byte))
  own = binding.indicator else return field
  buffer: Int = own.buffer else binding.buffer
  own_start = own.offset + record * (own.stride else binding.stride)
  field + List.filled_by(indicator_width(own.storage), byte => (buffer, own_start + byte))
}

// What one fetch reports, and what's in the buffers after it.
pub data Fetched {
  first_row: Size,
  statuses: List<Status>,
  problems: List<Problem>,
  buffers: List<List<u8>>,
}

pub fn fetch_all(
  kinds: [Kind],
  rows: [List<Value>],
  bindings: [Binding],
  capacity: Size,
  blank: [List<u8>],
) -> List<Fetched> {
  var fetches = List<Fetched>(), buffers = copy blank
  for first_row in 0..rows.size by capacity {
    var statuses = List<Status>(), problems = List<Problem>()
    for record, values in rows[first_row..].first_items(capacity) {
      row = Row { index: first_row + record, kinds, values }
      found = row.deliver(bindings, record, edit buffers)
      statuses.push(status_of(found))
      problems.append(found)
    }

    fetches.push(Fetched { first_row, statuses, problems, buffers })
  }

  fetches
}

data Row { index: Size, kinds: [Kind], values: [Value] }

fn Row.deliver(self, bindings: [Binding], record: Size, edit buffers: [List<u8>]) -> List<Problem> {
  var problems = List<Problem>()
  for position, binding in bindings {
    column = binding.column
    cell = convert(@kinds[column], @values[column], binding) catch trouble {
      Cell { bytes: [], indicator: -2, trouble }
    }

    padding = List.filled(width_of(binding.storage) - cell.bytes.size, u8(0))
    bytes = cell.bytes + padding + little_endian(cell.indicator, 8)
    for byte, (buffer, offset) in addresses(binding, record) {
      buffers[buffer][offset] = bytes[byte]
    }

    if cell.trouble is some(trouble) {
      problems.push(Problem { row: @index, column, record, binding: position, trouble })
    }
  }

  problems
}

fn status_of(problems: [Problem]) -> Status {
  if problems.is_empty() { return :ok }
  if problems.all(problem => problem.trouble is :shortened(_, _)) { :shortened } else { :failed }
}

data Cell { bytes: List<u8>, indicator: Int, trouble: Trouble? = none }

fn convert(kind: Kind, value: Value, binding: Binding) -> Cell fails Trouble {
  storage = binding.storage
  room = width_of(storage) - Int(storage is :c_text(_))
  is_text = storage is :text(_) | :c_text(_)
  places = if kind is :decimal(scale) { scale } else { 0 }
  bytes = match value {
    :null => return null_cell(kind, binding)
    :bytes(raw) => return prefix(raw, room, false, binding)
    :text(text) if is_text or storage is :bytes(_) => return prefix(text, room, true, binding)
    :text(text) if storage is :date | :timestamp | :unix_days | :unix_time(_) =>
      from_moment(moment_in(text) else fail :not_a_date, storage)
    :text(text) => from_text(text, storage)
    :int(units) | :decimal(units) => from_units(units, places, storage)
    :float(number) => from_float(number, storage)
    :date(days) if is_text => date_text(i128(days) * nanos_in_day, false, room)
    :timestamp(micros) if is_text => date_text(i128(micros) * 1000, true, room)
    :date(days) => from_moment(Instant { nanos: i128(days) * nanos_in_day }, storage)
    :timestamp(micros) => from_moment(Instant { nanos: i128(micros) * 1000 }, storage)
  }

  if bytes.size > room { fail :out_of_range }
  Cell { bytes, indicator: bytes.size }
}

fn null_cell(kind: Kind, binding: Binding) -> Cell {
  bytes = stand_in_bytes(kind, binding) catch _ { panic("the binding would have been refused") }
  trouble: Trouble? = if binding.indicator is none { :null_without_indicator } else { none }
  Cell { bytes, indicator: -1, trouble }
}

// Fails if the binding has to be refused for its stand-in.
pub fn stand_in_bytes(kind: Kind, binding: Binding) -> List<u8> fails Trouble {
  stand_in = binding.stand_in else return []
  cell = convert(kind, value_of(stand_in), Binding { ..binding, indicator: none })
  if cell.trouble is some(trouble) { fail trouble }
  cell.bytes
}

fn value_of(stand_in: StandIn) -> Value {
  match stand_in {
    :int(number) => :int(number)
    :decimal(units) => :decimal(units)
    :float_bits(bits) => :float(F64.from_bits(bits))
    :text(text) => :text(text)
    :bytes(bytes) => :bytes(bytes)
    :date(days) => :date(days)
    :timestamp(micros) => :timestamp(micros)
  }
}

fn from_units(units: Int, places: Int, storage: Storage) -> List<u8> fails Trouble {
  if storage is :text(_) | :c_text(_) { return numeral(units, places) }
  if storage is not :float32 | :float64 { return integer(units, places, storage) }
  var odd_part = i128(units).abs()
  while odd_part > 0 and odd_part % 2 == 0 { odd_part /= 2 }
  if places == 0 and odd_part >= 1 << (if storage is :float32 { 24 } else { 53 }) { fail :inexact }
  from_text(numeral(units, places).utf8_lossy(), storage)
}

fn from_float(number: F64, storage: Storage) -> List<u8> fails Trouble {
  narrow = F32(number)
  is_lost = narrow.is_finite() != number.is_finite() or (narrow == 0.0) != (number == 0.0)
  match storage {
    :text(_) | :c_text(_) => float_numeral(number)
    :float64 => little_endian(number.bits(), 8)
    :float32 if is_lost => fail :out_of_range
    :float32 => little_endian(narrow.bits(), 4)
    _ if not number.is_finite() => fail :out_of_range
    _ if number == number.floor() => from_text(number.to_fixed(0), storage)
    else => from_text("{number}", storage)
  }
}

fn from_text(padded: Str, storage: Storage) -> List<u8> fails Trouble {
  text = padded.trim()
  is_float = storage is :float32 | :float64
  if is_float and text.to_inf_or_nan() is some(special) { return from_float(special, storage) }
  (digits, exponent) = significant_digits(text) else fail :not_a_number
  if is_float {
    nearest = if storage is :float32 {
      text.to_f32().map(narrow => F64(narrow))
    } else {
      text.to_float()
    }

    number = nearest else fail :out_of_range
    if number == 0.0 and not digits.is_empty() { fail :out_of_range }
    return from_float(number, storage)
  }

  if digits.is_empty() { return in_range(0, storage) }
  zeros = exponent + scale_of(storage)
  if zeros < 0 { fail :inexact }
  magnitude = i128((digits + "0".repeat(min(zeros, 20))).to_u64() else fail :out_of_range)
  in_range(if text.starts_with("-") { -magnitude } else { magnitude }, storage)
}

const nanos_in_day = 86_400_000_000_000

// So many nanoseconds after the start of 1970, and perhaps part of another.
data Instant { nanos: i128, has_more: Bool = false }

fn moment_in(padded: Str) -> Instant? {
  (whole, fraction) = padded.trim().cut('.')
  text = if whole.size == 10 and fraction is none { whole + " 00:00:00" } else { copy whole }
  shape = text.bytes.map(byte => if byte.is_digit() { u8('9') } else { byte })
  if shape != "9999-99-99 99:99:99".bytes and shape != "9999-99-99T99:99:99".bytes { return none }
  digits = fraction else "0"
  if digits.is_empty() or not digits.bytes.all(byte => byte.is_digit()) { return none }

  date = try time.Date.parse(text[..10])
  clock = try time.TimeOfDay.of(
    try text[11..13].to_int(),
    try text[14..16].to_int(),
    try text[17..].to_int(),
  )
  if date.year == 0 { return none }
  places = digits.trim_end_chars("0").pad_end(9, '0')
  in_day = clock.ms_since_midnight() * 1_000_000 + try places[..9].to_int()
  Instant { nanos: i128(date.day_number()) * nanos_in_day + in_day, has_more: places.size > 9 }
}

// Returns the date by std's calendar, the time of day, and the nanoseconds of its second.
fn parts_of(nanos: i128) -> (time.Date, time.TimeOfDay, Int) fails Trouble {
  in_day = Int((nanos % nanos_in_day + nanos_in_day) % nanos_in_day)
  days = (nanos - in_day) / nanos_in_day
  date = time.Date.from_day_number(time.DayNumber.of(days) else fail :date_out_of_range)
  if date.year == 0 { fail :date_out_of_range }
  (date, time.TimeOfDay.from_ms_since_midnight(in_day / 1_000_000), in_day % 1_000_000_000)
}

fn date_text(nanos: i128, has_time: Bool, room: Int) -> List<u8> fails Trouble {
  (date, clock, fraction) = parts_of(nanos)
  var text = "{date}"
  if has_time {
    text.add(" {clock.hour.zero_pad(2)}:{clock.minute.zero_pad(2)}:{clock.second.zero_pad(2)}")
  }

  if fraction > 0 { text.add(".{fraction.zero_pad(9)}".trim_end_chars("0")) }
  if text.size > room { fail :date_out_of_range }
  text.into_bytes()
}

fn from_moment(moment: Instant, storage: Storage) -> List<u8> fails Trouble {
  Instant { nanos, has_more } = moment
  (date, clock, fraction) = parts_of(nanos)
  unit = match storage {
    :timestamp => 1
    :unix_time(places) => 10.pow(9 - places)
    else => nanos_in_day
  }

  if nanos < i128(Int.min_value()) * unit or nanos + Int(has_more) > i128(Int.max_value()) * unit {
    if storage is :unix_time(_) { fail :date_out_of_range }
  }

  if nanos % unit != 0 or has_more { fail :inexact_time }
  if storage is not :date | :timestamp { return little_endian(nanos / unit, width_of(storage)) }
  parts: List<Int> = [date.year, date.month, date.day, clock.hour, clock.minute, clock.second]
  bytes = parts.flat_map(part => little_endian(part, 2)) + little_endian(fraction, 4)
  bytes[..width_of(storage)]
}

// Returns a number's digits without the zeros at their end, and the power of ten that they count.
fn significant_digits(text: Str) -> (Text, Int)? {
  unsigned = (text.strip_prefix("-") else text.trim_prefix("+")).lower_ascii()
  (mantissa, power) = unsigned.cut('e')
  (whole, fraction) = mantissa.cut('.')
  digits = whole + (fraction else "")
  if digits.is_empty() or not digits.bytes.all(byte => byte.is_digit()) { return none }
  kept = digits.trim_end_chars("0")
  (kept, (try (power else "0").to_int()) + whole.size - kept.size)
}

fn prefix(value: [u8], room: Int, is_text: Bool, binding: Binding) -> Cell fails Trouble {
  if binding.indicator is some(own) and value.size >> (8 * indicator_width(own.storage) - 1) > 0 {
    fail :length_too_large(value.size)
  }

  var kept = min(room, value.size)
  while is_text and value[..kept].utf8() is none { kept -= 1 }
  if binding.storage is :c_text(_) and value[..kept].has(0) { fail :zero_byte(value.size) }
  if kept == value.size { return Cell { bytes: value, indicator: value.size } }
  Cell { bytes: value[..kept], indicator: value.size, trouble: :shortened(kept, value.size) }
}

pub fn float_numeral(number: F64) -> List<u8> {
  concat([if number.bits() == u64(1) << 63 { "-" } else { "" }, "{number}"])
}

pub fn numeral(units: Int, places: Int) -> List<u8> {
  digits = "{units}".trim_prefix("-").pad_start(places + 1, '0')
  point = digits.size - places
  concat([
    if units < 0 { "-" } else { "" },
    digits[..point],
    if places > 0 { "." } else { "" },
    digits[point..],
  ])
}

fn integer(units: Int, places: Int, storage: Storage) -> List<u8> fails Trouble {
  scaled = i128(units) * 10.pow(scale_of(storage))
  if scaled % 10.pow(places) != 0 { fail :inexact }
  in_range(scaled / 10.pow(places), storage)
}

fn scale_of(storage: Storage) -> Int {
  if storage is :decimal(scale) { scale } else { 0 }
}

fn in_range(number: i128, storage: Storage) -> List<u8> fails Trouble {
  count = i128(1) << (8 * width_of(storage))
  low = if storage is :uint8 | :uint16 | :uint32 | :uint64 { 0 } else { -count / 2 }
  if not (low <= number < low + count) { fail :out_of_range }
  little_endian(number, width_of(storage))
}

fn little_endian(number: i128, width: Int) -> List<u8> {
  List.filled_by(width, byte => u8.wrap(number >> (8 * byte)))
}
