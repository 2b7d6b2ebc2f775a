// The inner loops. Each one runs a single step over a block of rows, so it has no choices left to
// make about types. A conversion is lent only its own field's bytes, and can't reach any others.

import ./arena { Arena, start_of }
import ./batch { Chunk, Lane, Scale, page_size }
import ./binding { error_marker, null_marker }
import ./conversion { Conversion }
import ./floats
import ./numbers { divide, multiply }
import ./numerals { longest_decimal, parse_float, parse_units, write_decimal, write_float }
import ./plan { Step }
import ./report { Problem, Trouble }
import ./span { Span }
import ./strings { fitting_size, store_padded, store_prefix }

// Every step runs over one block before any starts on the next, so that the block's records stay
// in the processor's cache. A block's rows are all in one page.
pub data Block { first_row: Size, first_record: Size, size: Size }
  where first_row % page_size + size <= page_size

inline fn Block.lane(self, index: Size) -> Lane { @first_row % page_size + index }

// What the steps of one fetch have found.
pub type Findings {
  // The latest conversion leaves these for the indicator step that follows it.
  lengths: [Int; page_size],
  pub problems: List<Problem>,
}

pub fn Findings.new() -> Findings { Findings { lengths: [0; page_size], problems: [] } }

pub data Job { step: read Step, chunk: read Chunk, arena: read Arena, block: Block }

// A field holds the first `size` bytes of a value that has `full_length`.
data Stored { size: Size, full_length: Size }

fn whole(size: Size) -> Stored { Stored { size, full_length: size } }

pub fn Job.run(self, edit buffer: [u8], edit findings: Findings) {
  claim only_fields_differ(old buffer, buffer, @step.region.span, @block)

  match @step.action {
    :convert(conversion) => @run_conversion(conversion, edit buffer, edit findings)
    :indicate => @indicate(edit buffer, findings)
  }
}

fn Job.run_conversion(self, conversion: Conversion, edit buffer: [u8], edit findings: Findings) {
  match conversion {
    :integer(limits) =>
      @to_numbers(edit buffer, edit findings, cell => u64.wrap(limits.fit(Int.wrap(cell))))
    :scale_up(factor) =>
      @to_numbers(edit buffer, edit findings, cell => u64.wrap(multiply(Int.wrap(cell), factor)))
    :scale_down(divisor, limits) => @to_numbers(
      edit buffer,
      edit findings,
      cell => u64.wrap(limits.fit(divide(Int.wrap(cell), divisor))),
    )
    :int_to_float(precision) =>
      @to_numbers(edit buffer, edit findings, cell => floats.from_int(Int.wrap(cell), precision))
    :decimal_to_float(scale, precision) => @to_numbers(
      edit buffer,
      edit findings,
      cell => floats.from_decimal(Int.wrap(cell), scale, precision),
    )
    :float(precision) => @to_numbers(
      edit buffer,
      edit findings,
      cell => floats.from_float(F64.from_bits(cell), precision),
    )
    :float_to_units(scale, limits) => @to_numbers(
      edit buffer,
      edit findings,
      cell => floats.to_units(F64.from_bits(cell), scale, limits),
    )
    :parse_units(scale, limits) =>
      @to_numbers(edit buffer, edit findings, cell => parse_units(@arena.get(cell), scale, limits))
    :parse_float(precision) =>
      @to_numbers(edit buffer, edit findings, cell => parse_float(@arena.get(cell), precision))
    :format_decimal(scale, room) => @format_decimals(scale, room, edit buffer, edit findings)
    :format_float(room) => @format_floats(room, edit buffer, edit findings)
    :string(room, is_text) => @copy_strings(room, is_text, edit buffer, edit findings)
  }
}

fn Job.indicate(self, edit buffer: [u8], findings: Findings) {
  with_constant_width(@step.region.span.width, width => {
    each_field(@step.region.span, width, @block, edit buffer, (index, edit field) => {
      store_low_bytes(
        edit field,
        u64.wrap(
          if @chunk.is_null(@block.lane(index)) { null_marker } else { findings.lengths[index] }
        ),
      )
    })
  })
}

simd fn Job.copy_strings(
  self,
  room: Size,
  is_text: Bool,
  edit buffer: [u8],
  edit findings: Findings,
) {
  @convert(@step.region.span.width, edit buffer, edit findings, (lane, edit field) => {
    cell = @chunk.cells[lane]
    value = @arena.get(cell)
    size = fitting_size(value, room, is_text)
    store_prefix(edit field, @arena.bytes[start_of(cell)..], size)
    Stored { size, full_length: value.size }
  })
}

fn Job.format_decimals(self, scale: Scale, room: Size, edit buffer: [u8], edit findings: Findings) {
  var space = [u8(0); longest_decimal]
  @convert(@step.region.span.width, edit buffer, edit findings, (lane, edit field) => {
    cell = @chunk.cells[lane]
    start = write_decimal(Int.wrap(cell), scale, edit space)
    @store_numeral(lane, space[start..], room, edit field)
  })
}

fn Job.format_floats(self, room: Size, edit buffer: [u8], edit findings: Findings) {
  var numeral = ""
  @convert(@step.region.span.width, edit buffer, edit findings, (lane, edit field) => {
    cell = @chunk.cells[lane]
    write_float(F64.from_bits(cell), edit numeral)
    @store_numeral(lane, numeral, room, edit field)
  })
}

// A number is never shortened, since the digits that were left would be another number.
inline fn Job.store_numeral(self, lane: Lane, numeral: [u8], room: Size, edit field: [u8]) -> Stored
    fails Trouble {
  size = if @chunk.is_null(lane) { 0 } else { numeral.size }
  if size > room { fail :out_of_range }
  store_padded(edit field, numeral[..size])
  whole(size)
}

// Fills a field of 1, 2, 4 or 8 bytes in each record with the low end of `bits_of(cell)`.
inline fn Job.to_numbers(
  self,
  edit buffer: [u8],
  edit findings: Findings,
  bits_of: fn(u64) -> u64 fails Trouble,
) {
  with_constant_width(@step.region.span.width, width => {
    @convert(width, edit buffer, edit findings, (lane, edit field) => {
      store_low_bytes(edit field, bits_of(@chunk.cells[lane]))
      whole(width)
    })
  })
}

// Calls `write` for each row. It's also called for a null, for which it must write zeros or fail.
inline fn Job.convert(
  self,
  width: Size,
  edit buffer: [u8],
  edit findings: Findings,
  write: fn(Lane, edit [u8]) -> Stored fails Trouble,
) {
  max_length = @step.indicator?.max_length else Int.max_value()
  each_field(@step.region.span, width, @block, edit buffer, (index, edit field) => {
    stored = write(@block.lane(index), edit field) catch trouble {
      @reject(index, trouble, edit field, edit findings)
      return
    }

    findings.lengths[index] = stored.full_length
    if stored.full_length > max_length {
      @reject(index, :length_too_large(stored.full_length), edit field, edit findings)
    } else if stored.size < stored.full_length {
      @note(index, :shortened(stored.size, stored.full_length), edit findings)
    }
  })

  if @chunk.nulls != 0 and @step.indicator is none { @reject_nulls(edit findings) }
}

// The field is cleared, or it would still show the row that the last fetch put there.
fn Job.reject(self, index: Size, trouble: Trouble, edit field: [u8], edit findings: Findings) {
  field.fill(0)
  findings.lengths[index] = error_marker
  if not @chunk.is_null(@block.lane(index)) { @note(index, trouble, edit findings) }
}

fn Job.reject_nulls(self, edit findings: Findings) {
  for index in 0..@block.size {
    if @chunk.is_null(@block.lane(index)) { @note(index, :null_without_indicator, edit findings) }
  }
}

fn Job.note(self, index: Size, trouble: Trouble, edit findings: Findings) {
  findings.problems.push(Problem {
    row: @block.first_row + index,
    column: @step.column,
    record: @block.first_record + index,
    binding: @step.binding,
    trouble,
  })
}

// Lends each of the block's fields to `visit`, with its index in the block. All writing to an
// application's buffer goes through here.
inline fn each_field(
  span: Span,
  width: Size,
  block: Block,
  edit buffer: [u8],
  visit: fn(Size, edit [u8]),
) {
  require width == span.width, block.first_record + block.size <= span.count
  claim only_fields_differ(old buffer, buffer, span, block)

  stride = span.stride
  var start = span.start(block.first_record)
  for index in 0..block.size {
    invariant start == span.offset + (block.first_record + index) * stride

    visit(index, edit buffer[start..start + width])
    start += stride
  }
}

spec fn only_fields_differ(before: [u8], after: [u8], span: Span, block: Block) -> Bool {
  after.size == before.size and every at in 0..before.size {
    after[at] == before[at] or span.has(at, block.first_record + block.size)
  }
}

// Makes a copy of `run` for each width that a number can have, so that its loop needn't test that.
inline fn with_constant_width(width: Size, run: fn(Size)) {
  match width {
    1 => run(1)
    2 => run(2)
    4 => run(4)
    8 => run(8)
    else => panic("a number has 1, 2, 4 or 8 bytes")
  }
}

inline fn store_low_bytes(edit field: [u8], bits: u64) {
  match field.size {
    1 => field[0] = u8.wrap(bits)
    2 => field.store_le16(0, u16.wrap(bits))
    4 => field.store_le32(0, u32.wrap(bits))
    else => field.store_le64(0, bits)
  }
}
