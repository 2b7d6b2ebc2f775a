// Converts one binding's values for a block of rows, ready to be stored. Nothing here can reach an
// application's buffer.
//
// Most conversions have two forms. The quick one runs on every lane without a branch, and says
// whether it's sure of its answer. The exact one then takes the few values that are left in doubt,
// and is the only one that reports trouble.

import ./arena { Arena, long_size, short_size_of, start_of }
import ./batch { Chunk, Lane, Scale, page_size }
import ./binding { error_marker, null_marker }
import ./floats
import ./lanes { Lanes, Words, each_lane, has_lane, map_lanes, max_of_lanes }
import ./numbers { divide, multiply, powers_of_ten }
import ./numerals { parse_float, parse_units, write_decimal, write_float }
import ./plan { Step }
import ./quick { Units, narrow, narrow_estimate, widen }
import ./quick_formatting { spell_decimal }
import ./quick_parsing { Reading, Readings }
import ./report { Problem, Trouble }
import ./strings { fitting_size }

// Some rows of one page. Every step runs over one block before any starts on the next, so that the
// block's records stay in the processor's cache.
pub data Block { first_row: Size, first_record: Size, lanes: Lanes }

pub inline fn Block.size(self) -> Size { @lanes.end - @lanes.first }

// The record after the block's last.
pub inline fn Block.end_record(self) -> Int { @first_record + @size() }

pub data Job { step: read Step, chunk: read Chunk, arena: read Arena, block: Block }

// The longest numeral is a float's, at 25 bytes.
pub const numeral_words = 4

// What the latest conversion made of each lane.
pub type Stage { rows: [Words; 1 + numeral_words] }

pub fn Stage.new() -> Stage { Stage { rows: [[0; page_size]; 1 + numeral_words] } }

// The bits of each indicator.
pub inline fn Stage.lengths(self) -> read Words { @rows[0] }

// A number's bits are in word 0, and a numeral's bytes are in as many words as its field has. For
// text and bytes, word 0 has the size that's kept.
pub inline fn Stage.words(self, index: Size) -> read Words { @rows[1 + index] }

pub simd fn Stage.convert(edit self, job: Job, edit problems: List<Problem>) {
  doubts = @convert_quickly(job)
  if doubts != 0 { @convert_exactly(job, doubts, edit problems) }
  if job.step.placement.indicator is none {
    each_lane(
      job.chunk.nulls & job.block.lanes.mask(),
      lane => problems.push(job.problem(lane, :null_without_indicator)),
    )
  }
}

// Returns a mask of the lanes that are left in doubt, which never has a null.
inline fn Stage.convert_quickly(edit self, job: Job) -> u64 {
  cells = job.chunk.cells
  match job.step.conversion {
    // One numeral is read sooner than a vector of them.
    :parse_units(_, _) | :parse_float(_) if job.block.size() == 1 => @doubt_all(job)
    :integer(limits) =>
      @quick_numbers(job, lane => (cells[lane], limits.has(Int.wrap(cells[lane]))))
    :scale_up(factor) => {
      limit = Int.max_value() / factor
      @quick_numbers(job, lane => {
        units = Int.wrap(cells[lane])
        (cells[lane] *% u64.wrap(factor), (units >= -limit) & (units <= limit))
      })
    }
    :scale_down(divisor, limits) => {
      units = Units.new(0, limits)
      @quick_numbers(job, lane => units.of_quotient(Int.wrap(cells[lane]), F64(divisor)))
    }
    :int_to_float(:single) =>
      @quick_widened(job, wide => (u64(F32(wide).bits()), F64(F32(wide)) == wide))
    :int_to_float(:double) => @quick_widened(job, wide => (wide.bits(), true))
    :decimal_to_float(scale, precision) => {
      divisor = F64(powers_of_ten[scale])
      match precision {
        :single => @quick_widened(job, wide => narrow_estimate(wide / divisor))
        :double => @quick_widened(job, wide => ((wide / divisor).bits(), true))
      }
    }
    :float(:single) => @quick_numbers(job, lane => narrow(F64.from_bits(cells[lane])))
    :float(:double) => @quick_numbers(job, lane => (cells[lane], true))
    :float_to_units(scale, limits) => {
      units = Units.new(scale, limits)
      @quick_numbers(job, lane => units.of_float(F64.from_bits(cells[lane])))
    }
    :parse_units(scale, limits) => {
      units = Units.new(scale, limits)
      if scale == 0 {
        return @quick_parsed(job, 0, reading => units.fit(reading.digits))
      }

      @quick_parsed(job, 1, reading => reading.to_units(scale, units))
    }
    :parse_float(:single) => @quick_parsed(job, 3, reading => narrow_estimate(reading.estimate().0))
    :parse_float(:double) => @quick_parsed(job, 3, reading => {
      (estimate, is_nearest) = reading.estimate()
      (estimate.bits(), is_nearest)
    })
    :format_decimal(scale, room) if scale < 8 => @quick<5>(job, lane => {
      (spelling, is_sure) = spell_decimal(Int.wrap(cells[lane]), scale)
      ([u64(spelling.size), spelling.head, spelling.tail, 0, 0], is_sure & (spelling.size <= room))
    })
    :format_decimal(_, _) | :format_float(_) => @doubt_all(job)
    :string(room, _) => {
      longest = min(min(room, job.step.max_length), long_size - 1)
      @quick<2>(job, lane => {
        size = short_size_of(cells[lane])
        ([u64(size), u64(size)], size <= longest)
      })
    }
  }
}

inline fn Stage.doubt_all(edit self, job: Job) -> u64 { @quick<5>(job, _ => ([0; 5], false)) }

// Gives `convert` each of a column's integers as a float.
inline fn Stage.quick_widened(edit self, job: Job, convert: fn(F64) -> (u64, Bool)) -> u64 {
  @quick_numbers(job, lane => {
    (wide, is_exact) = widen(Int.wrap(job.chunk.cells[lane]))
    (bits, is_sure) = convert(wide)
    (bits, is_exact & is_sure)
  })
}

// Gives `convert` each of a column's plain numerals.
inline fn Stage.quick_parsed(
  edit self,
  job: Job,
  point_words: Int,
  convert: fn(Reading) -> (u64, Bool),
) -> u64 {
  var readings = Readings.new()
  readings.fill(job.block.lanes, job.chunk.cells, job.arena.bytes, point_words)
  @quick_numbers(job, lane => convert(readings.at(lane))) | (readings.doubts & ~job.chunk.nulls)
}

inline fn Stage.quick_numbers(edit self, job: Job, convert: fn(Lane) -> (u64, Bool)) -> u64 {
  width = u64(job.step.placement.field.span.width)
  @quick<2>(job, lane => {
    (bits, is_sure) = convert(lane)
    ([width, bits], is_sure)
  })
}

// `convert` returns a length and then the words, which for a null are replaced by its marker and
// zeros.
inline fn Stage.quick<n>(edit self, job: Job, convert: fn(Lane) -> ([u64; n], Bool)) -> u64 {
  nulls = job.chunk.nulls
  doubts = map_lanes<n>(job.block.lanes, edit @rows, lane => {
    (words, is_sure) = convert(lane)
    is_null = has_lane(nulls, lane)
    var kept = [u64(0); n]
    kept[0] = if is_null { u64.wrap(null_marker) } else { words[0] }
    for index in 1..n {
      kept[index] = if is_null { 0 } else { words[index] }
    }

    (kept, is_sure)
  })

  doubts & ~nulls
}

fn Stage.convert_exactly(edit self, job: Job, doubts: u64, edit problems: List<Problem>) {
  match job.step.conversion {
    :integer(limits) =>
      @exact_numbers(job, doubts, edit problems, cell => u64.wrap(limits.fit(Int.wrap(cell))))
    :scale_up(factor) =>
      @exact_numbers(job, doubts, edit problems, cell => u64.wrap(multiply(Int.wrap(cell), factor)))
    :scale_down(divisor, limits) => @exact_numbers(
      job,
      doubts,
      edit problems,
      cell => u64.wrap(limits.fit(divide(Int.wrap(cell), divisor))),
    )
    :int_to_float(precision) =>
      @exact_numbers(job, doubts, edit problems, cell => floats.from_int(Int.wrap(cell), precision))
    :decimal_to_float(scale, precision) => @exact_numbers(
      job,
      doubts,
      edit problems,
      cell => floats.from_decimal(Int.wrap(cell), scale, precision),
    )
    :float(precision) => @exact_numbers(
      job,
      doubts,
      edit problems,
      cell => floats.from_float(F64.from_bits(cell), precision),
    )
    :float_to_units(scale, limits) => @exact_numbers(
      job,
      doubts,
      edit problems,
      cell => floats.to_units(F64.from_bits(cell), scale, limits),
    )
    :parse_units(scale, limits) => @exact_numbers(
      job,
      doubts,
      edit problems,
      cell => parse_units(job.arena.get(cell), scale, limits),
    )
    :parse_float(precision) => @exact_numbers(
      job,
      doubts,
      edit problems,
      cell => parse_float(job.arena.get(cell), precision),
    )
    :format_decimal(scale, room) => {
      var numeral = List<u8>()
      @exact(job, doubts, edit problems, (lane, edit words) => {
        write_decimal(Int.wrap(job.chunk.cells[lane]), scale, edit numeral)
        put_numeral(numeral, room, lane, edit words)
      })
    }
    :format_float(room) => {
      var numeral = ""
      @exact(job, doubts, edit problems, (lane, edit words) => {
        write_float(F64.from_bits(job.chunk.cells[lane]), edit numeral)
        put_numeral(numeral, room, lane, edit words)
      })
    }
    :string(room, is_text) => @cut_strings(job, room, is_text, doubts, edit problems)
  }
}

inline fn Stage.exact_numbers(
  edit self,
  job: Job,
  doubts: u64,
  edit problems: List<Problem>,
  bits_of: fn(u64) -> u64 fails Trouble,
) {
  @exact(job, doubts, edit problems, (lane, edit words) => {
    words[0][lane] = bits_of(job.chunk.cells[lane])
    job.step.placement.field.span.width
  })
}

// `convert` sets a lane's words, and returns its length.
inline fn Stage.exact(
  edit self,
  job: Job,
  doubts: u64,
  edit problems: List<Problem>,
  convert: fn(Lane, edit [Words]) -> Size fails Trouble,
) {
  each_lane(doubts, lane => {
    length = convert(lane, edit @rows[1..]) catch trouble {
      return @reject(job, lane, trouble, edit problems)
    }

    @rows[0][lane] = u64(length)
  })
}

// A number is never shortened, since the digits that were left would be another number.
inline fn put_numeral(numeral: [u8], room: Size, lane: Lane, edit words: [Words]) -> Size
    fails Trouble {
  require numeral.size <= 8 * numeral_words

  if numeral.size > room { fail :out_of_range }
  for index in 0..numeral_words {
    words[index][lane] = numeral[min(8 * index, numeral.size)..].load_le64_padded()
  }

  numeral.size
}

fn Stage.cut_strings(
  edit self,
  job: Job,
  room: Size,
  is_text: Bool,
  doubts: u64,
  edit problems: List<Problem>,
) {
  max_length = job.step.max_length
  each_lane(doubts, lane => {
    value = job.arena.get(job.chunk.cells[lane])
    if value.size > max_length {
      return @reject(job, lane, :length_too_large(value.size), edit problems)
    }

    kept = fitting_size(value, room, is_text)
    @rows[0][lane] = u64(value.size)
    @rows[1][lane] = u64(kept)
    if kept < value.size {
      problems.push(job.problem(lane, :shortened(kept, value.size)))
    }
  })
}

// The field is cleared, or it would still show the row that the last fetch put there.
fn Stage.reject(edit self, job: Job, lane: Lane, trouble: Trouble, edit problems: List<Problem>) {
  @rows[0][lane] = u64.wrap(error_marker)
  for edit words in @rows[1..] { words[lane] = 0 }
  problems.push(job.problem(lane, trouble))
}

inline fn Job.problem(self, lane: Lane, trouble: Trouble) -> Problem {
  index = lane - @block.lanes.first
  Problem {
    row: @block.first_row + index,
    column: @step.column,
    record: @block.first_record + index,
    binding: @step.binding,
    trouble,
  }
}
