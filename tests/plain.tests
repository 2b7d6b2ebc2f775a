// A slow and obvious version of a fetch, which goes a value at a time and shares no code with the
// package. It leaves out floats, and numbers that are read from text.

import rowbind { Binding, IndicatorStorage, Kind, Problem, Status, Storage, Trouble, Value }

// A buffer and an offset in it.
pub type Address = (Int, Int)

pub table width_of(storage: Storage) -> Int {
  :int8 or :uint8               => 1
  :int16 or :uint16             => 2
  :int32 or :uint32 or :float32 => 4
  :text(width) or :c_text(width) or :bytes(width) => width
  else                          => 8
}

table indicator_width(storage: IndicatorStorage) -> Int {
  :int16 => 2
  :int32 => 4
  :int64 => 8
}

// The addresses of a field's bytes, and then those of its indicator.
pub fn addresses(binding: Binding, record: Int) -> List<Address> {
  start = binding.offset + record * binding.stride
  field = List.filled_by(width_of(binding.storage), byte => (Int(binding.buffer), start + byte))
  own = binding.indicator else return field
  buffer: Int = own.buffer else binding.buffer
  own_start = own.offset + record * (own.stride else binding.stride)
  field + List.filled_by(indicator_width(own.storage), byte => (buffer, own_start + byte))
}

pub data Row { index: Size, kinds: [Kind], values: [Value] }

pub fn Row.deliver(
  self,
  bindings: [Binding],
  record: Size,
  edit buffers: [List<u8>],
) -> List<Problem> {
  var problems = List<Problem>()
  for position, binding in bindings {
    column = binding.column
    cell = convert(@kinds[column], @values[column], binding) catch trouble {
      Cell { bytes: [], indicator: -2, trouble }
    }

    padding = List.filled(width_of(binding.storage) - cell.bytes.size, u8(0))
    bytes = cell.bytes + padding + little_endian(cell.indicator, 8)
    for byte, (buffer, offset) in addresses(binding, record) {
      buffers[buffer][offset] = bytes[byte]
    }

    if cell.trouble is some(trouble) {
      problems.push(Problem { row: @index, column, record, binding: position, trouble })
    }
  }

  problems
}

pub fn status_of(problems: [Problem]) -> Status {
  if problems.is_empty() { return :ok }
  if problems.all(problem => problem.trouble is :shortened(_, _)) { :shortened } else { :failed }
}

data Cell { bytes: List<u8>, indicator: Int, trouble: Trouble? = none }

fn convert(kind: Kind, value: Value, binding: Binding) -> Cell fails Trouble {
  storage = binding.storage
  room = width_of(storage) - Int(storage is :c_text(_))
  match value {
    :null if binding.indicator is none => fail :null_without_indicator
    :null => Cell { bytes: [], indicator: -1 }
    :bytes(bytes) => prefix(bytes, room, false)
    :text(text) => prefix(text, room, storage is not :bytes(_))
    :int(units) | :decimal(units) => {
      places = if kind is :decimal(scale) { scale } else { 0 }
      is_text = storage is :text(_) | :c_text(_)
      bytes = if is_text { numeral(units, places) } else { integer(units, places, storage) }
      if bytes.size > room { fail :out_of_range }
      Cell { bytes, indicator: bytes.size }
    }
    :float(_) => panic("the plain version has no floats")
  }
}

fn prefix(value: [u8], room: Int, is_text: Bool) -> Cell {
  if value.size <= room { return Cell { bytes: value, indicator: value.size } }
  var kept = room
  while is_text and value[..kept].utf8() is none { kept -= 1 }
  Cell { bytes: value[..kept], indicator: value.size, trouble: :shortened(kept, value.size) }
}

fn numeral(units: Int, places: Int) -> List<u8> {
  digits = "{units}".trim_prefix("-").pad_start(places + 1, '0')
  point = digits.size - places
  concat([
    if units < 0 { "-" } else { "" },
    digits[..point],
    if places > 0 { "." } else { "" },
    digits[point..],
  ])
}

fn integer(units: Int, places: Int, storage: Storage) -> List<u8> fails Trouble {
  scaled = i128(units) * 10.pow(if storage is :decimal(scale) { scale } else { 0 })
  if scaled % 10.pow(places) != 0 { fail :inexact }
  number = scaled / 10.pow(places)
  count = i128(1) << (8 * width_of(storage))
  low = if storage is :uint8 | :uint16 | :uint32 | :uint64 { 0 } else { -count / 2 }
  if not (low <= number < low + count) { fail :out_of_range }
  little_endian(number, width_of(storage))
}

fn little_endian(number: i128, width: Int) -> List<u8> {
  List.filled_by(width, byte => u8.wrap(number >> (8 * byte)))
}
