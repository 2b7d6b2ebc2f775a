// Stores what a conversion has staged in an application's buffer. Each loop runs a single step over
// a block of rows. Its body is lent only its own field's bytes, and can't reach any others.

import ./arena { start_of }
import ./batch { Lane }
import ./lanes { Words }
import ./span { Span }
import ./staging { Block, Job, Stage, numeral_words }
import ./strings { store_padded, store_prefix }

pub simd fn store(job: Job, stage: Stage, edit buffer: [u8]) {
  claim only_fields_differ(old buffer, buffer, job.step.region.span, job.block)

  span = job.step.region.span
  match job.step.action {
    :convert(:string(_, _)) => store_strings(job, stage.words(0), edit buffer)
    :convert(:format_decimal(_, _) | :format_float(_)) =>
      store_numerals(span, job.block, stage, edit buffer)
    :convert(_) => store_numbers(span, job.block, stage.words(0), edit buffer)
    :indicate => store_numbers(span, job.block, stage.lengths(), edit buffer)
  }
}

inline fn store_numbers(span: Span, block: Block, words: Words, edit buffer: [u8]) {
  with_constant_width(span.width, width => {
    each_field(
      span,
      width,
      block,
      edit buffer,
      (lane, edit field) => store_low_bytes(edit field, words[lane]),
    )
  })
}

inline fn store_numerals(span: Span, block: Block, stage: Stage, edit buffer: [u8]) {
  width = span.width
  if 8 < width <= 16 {
    return each_field(span, width, block, edit buffer, (lane, edit field) => {
      field.store_le64(width - 8, stage.words(1)[lane] <<% (8 * (16 - width)))
      field.store_le64(0, stage.words(0)[lane])
    })
  }

  each_field(span, width, block, edit buffer, (lane, edit field) => {
    whole_words = min(width / 8, numeral_words)
    for index in 0..whole_words { field.store_le64(8 * index, stage.words(index)[lane]) }
    edit rest = field[8 * whole_words..]
    if whole_words == numeral_words { return rest.fill(0) }
    for index, edit byte in rest {
      byte = u8.wrap(stage.words(whole_words)[lane] >> (8 * index))
    }
  })
}

inline fn store_strings(job: Job, sizes: Words, edit buffer: [u8]) {
  bytes = job.arena.bytes[..]
  handles = job.chunk.cells
  span = job.step.region.span
  each_field(span, span.width, job.block, edit buffer, (lane, edit field) => {
    store_prefix(edit field, bytes[start_of(handles[lane])..], Int(sizes[lane]))
  })
}

// Lends each of the block's fields to `visit`, with its row's lane. All writing to an application's
// buffer goes through here.
inline fn each_field(
  span: Span,
  width: Size,
  block: Block,
  edit buffer: [u8],
  visit: fn(Lane, edit [u8]),
) {
  require width == span.width, block.first_record + block.size() <= span.count
  claim only_fields_differ(old buffer, buffer, span, block)

  stride = span.stride
  var start = span.start(block.first_record)
  for lane in block.lanes.first..block.lanes.end {
    invariant start == span.offset + (block.first_record + lane - block.lanes.first) * stride

    visit(lane, edit buffer[start..start + width])
    start += stride
  }
}

spec fn only_fields_differ(before: [u8], after: [u8], span: Span, block: Block) -> Bool {
  after.size == before.size and every at in 0..before.size {
    after[at] == before[at] or span.has(at, block.first_record + block.size())
  }
}

// Makes a copy of `run` for each width that a number can have, so that its loop needn't test that.
inline fn with_constant_width(width: Size, run: fn(Size)) {
  match width {
    1 => run(1)
    2 => run(2)
    4 => run(4)
    8 => run(8)
    else => panic("a number has 1, 2, 4 or 8 bytes")
  }
}

inline fn store_low_bytes(edit field: [u8], bits: u64) {
  match field.size {
    1 => field[0] = u8.wrap(bits)
    2 => field.store_le16(0, u16.wrap(bits))
    4 => field.store_le32(0, u32.wrap(bits))
    else => field.store_le64(0, bits)
  }
}
