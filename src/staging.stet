// Converts one binding's values for a block of rows, ready to be stored. Nothing here can reach an
// application's buffer.
//
// Most conversions have two forms. The quick one runs on every lane without a branch, and says
// whether it's sure of its answer. The exact one then takes the few values that are left in doubt,
// and is the only one that reports trouble.

part proofs/staging, staging_dates, staging_exact, staging_quick, staging_stand_ins

import ./arena { Arena, long_size, margin, short_size_of }
import ./batch { Batch, Chunk, Datum, Kind, Lane, arena_of, page_of, page_size }
import ./binding { BadBinding, Binding, error_marker, null_marker }
import ./conversion { Conversion }
import ./cursor { is_rightly_refused }
import ./date_parsing { date_size }
import ./dates { Form, Source, convert_date }
import ./floats
import ./lanes { Lanes, Words, has_lane, map_lanes, max_of_lanes, pop_lane }
import ./numbers { divide, multiply, powers_of_ten }
import ./numerals { parse_float, parse_units, write_decimal, write_float }
import ./packed { Bytes32, Packed, packed_words, pack }
import ./plan { Step }
import ./quick { float_to_units, narrow, narrow_estimate, scale_down, scale_up, widen }
import ./quick_dates {
  Unit, gather, read_gathered, to_date, to_date_text, to_timestamp, to_timestamp_text, to_unix_days,
  to_unix_time,
}
import ./quick_formatting { spell_decimal }
import ./quick_parsing { Reading, Readings }
import ./report { Problem, Trouble }
import ./span { Span }
import ./specs/dated { Instant, instant_of }
import ./specs/outcome { is_unfit }
import ./specs/rules { has_right_kind }
import ./specs/staged { Staged, is_converted, null_trouble, packs_bytes }
import ./stamp { Stamp }
import ./strings { fitting_size }
import ./zero_bytes { has_zero_byte }

// Some rows of one page. Every step runs over one block before any starts on the next, so that the
// block's records stay in the processor's cache.
pub data Block { first_row: Size, first_record: Size, lanes: Lanes }

pub inline fn Block.size(self) -> Size { @lanes.end - @lanes.first }

// The record after the block's last.
pub inline fn Block.end_record(self) -> Int { @first_record + @size() }

pub spec fn Block.record_of(self, lane: Int) -> Int { @first_record + lane - @lanes.first }

// Whether a byte is in one of the span's records that the block fills.
pub spec fn Block.has(self, span: Span, at: Int) -> Bool {
  any record in @first_record..@end_record() { span.covers(record, at) }
}

pub data Job { step: read Step, chunk: read Chunk, arena: read Arena, block: Block }

// What the latest conversion made of each lane. The lengths and the words share one array, so that
// `quick` can fill them together. Other code goes through `lengths` and `words`.
pub type Stage { rows: [Words; 1 + packed_words] }

pub fn Stage.new() -> Stage { Stage { rows: [[0; page_size]; 1 + packed_words] } }

// The bits of each indicator.
pub inline fn Stage.lengths(self) -> edit Words { @rows[0] }

// One word of each value. The conversion's Shape says what the words hold.
pub inline fn Stage.words(self, index: Size) -> edit Words { @rows[1 + index] }

// What's to be staged for one value: its length, and its first n words.
data Converted<n> { length: u64, words: [u64; n] }

// A number's length is its field's width.
inline fn from_bits(bits: u64, width: Size) -> Converted<1> {
  Converted { length: u64(width), words: [bits] }
}

inline fn from_packed(value: Packed) -> Converted<packed_words> {
  Converted { length: u64(value.size), words: value.words }
}

// Whether the chunk is of a kind that the step converts, and has its text in the arena.
pub spec fn Job.is_sound(self) -> Bool {
  @step.converts(@chunk.kind)
    and every lane in @block.lanes.first..@block.lanes.end { @chunk.is_backed(lane, @arena) }
}

pub spec fn Stage.at(self, job: Job, lane: Lane) -> Staged {
  words = [@words(0)[lane], @words(1)[lane], @words(2)[lane], @words(3)[lane]]
  has_one_word = not packs_bytes(job.step.conversion)
  Staged {
    length: Int.wrap(@lengths()[lane]),
    word: words[0],
    words,
    is_blank: words[0] == 0
      and (has_one_word or (words[1] == 0 and words[2] == 0 and words[3] == 0)),
  }
}

// Whether a lane is as it should be, if it has this trouble.
pub spec fn Stage.is_right(self, job: Job, lane: Int, trouble: Trouble?) -> Bool {
  job.block.lanes.has(lane)
    and is_converted(job.step, job.chunk.datum(lane, job.arena), @at(job, lane), trouble)
}

// The lane that a problem is about.
pub spec fn Job.lane_of(self, problem: Problem) -> Int {
  @block.lanes.first + problem.record - @block.first_record
}

pub spec fn Job.owns(self, problem: Problem) -> Bool {
  problem.binding == @step.index
    and problem.column == @step.column
    and problem.row - @block.first_row == problem.record - @block.first_record
}

// Whether each of the mask's lanes is right, with no trouble or with one of the problems that have
// been added, and each of those problems is true of one of them.
pub spec fn Stage.has_done(self, job: Job, mask: u64, before: [Problem], after: [Problem]) -> Bool {
  before.is_prefix_of(after)
    and (every index in before.size..after.size {
      lane = job.lane_of(after[index])
      job.owns(after[index]) and has_bit(mask, lane) and @is_right(job, lane, after[index].trouble)
    })
    and every lane in job.block.lanes.first..job.block.lanes.end {
      not has_bit(mask, lane)
        or @is_right(job, lane, none)
        or any index in before.size..after.size { job.lane_of(after[index]) == lane }
    }
}

internal simd fn Stage.convert(edit self, job: Job, edit problems: List<Problem>) {
  proved require job.is_sound()
  claim @has_done(job, u64.max_value(), old problems, problems) and @has_stand_in(job)

  doubts = @convert_quickly(job)
  if doubts != 0 { @convert_exactly(job, doubts, edit problems) }
  if job.step.placement.indicator is none {
    var rest = job.chunk.nulls & job.block.lanes.mask()
    while rest != 0 {
      invariant every lane in 0..page_size {
        if has_bit(rest, lane) { job.block.lanes.has(lane) and has_bit(job.chunk.nulls, lane) }
      }

      invariant @has_done(job, ~rest, old problems, problems)

      problems.push(job.problem(pop_lane(edit rest), :null_without_indicator))
    }
  }

  if job.stand_in() is some(stand_in) { @put_stand_in(job.chunk.nulls, stand_in.words) }
}

inline fn Job.problem(self, lane: Lane, trouble: Trouble) -> Problem {
  index = lane - @block.lanes.first
  Problem {
    row: @block.first_row + index,
    column: @step.column,
    record: @block.first_record + index,
    binding: @step.index,
    trouble,
  }
}
