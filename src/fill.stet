// Stores what a conversion has staged in an application's buffers. Each loop runs a single step
// over a block of rows. Its body is lent only its own field's bytes, and can't reach any others.

import ./arena { start_of }
import ./batch { Lane }
import ./lanes { Words }
import ./layout { Placement }
import ./span { Span }
import ./staging { Block, Job, Stage, numeral_words }
import ./strings { store_masked, store_padded }

// Stores a step's fields and indicators, which must all be in this buffer.
pub inline fn store(job: Job, stage: Stage, edit buffer: [u8]) {
  store_fields(job, stage, edit buffer)
  if job.step.placement.indicator is some(own) and not is_joint(job.step.placement) {
    store_indicators(own.span, job.block, stage, edit buffer)
  }
}

pub inline fn store_many(job: Job, stage: Stage, edit buffers: [List<u8>]) {
  store_fields(job, stage, edit buffers[job.step.placement.field.buffer])
  if job.step.placement.indicator is some(own) and not is_joint(job.step.placement) {
    store_indicators(own.span, job.block, stage, edit buffers[own.buffer])
  }
}

// Whether the indicator is the usual kind, an int32 in its field's record. One loop stores both.
inline fn is_joint(placement: Placement) -> Bool {
  placement.indicator is some(own)
    and own.buffer == placement.field.buffer
    and own.span.stride == placement.field.span.stride
    and own.span.width == 4
}

// The fields that one loop fills, and their indicators if it fills those too.
data Run { span: Span, indicators: Span?, block: Block }

simd fn store_fields(job: Job, stage: Stage, edit buffer: [u8]) {
  placement = job.step.placement
  indicators = if is_joint(placement) { placement.indicator?.span } else { none }
  run = Run { span: placement.field.span, indicators, block: job.block }
  match job.step.conversion {
    :string(_, _) => run.store_strings(job.chunk.cells, job.arena.bytes, stage, edit buffer)
    :format_decimal(_, _) | :format_float(_) => run.store_numerals(stage, edit buffer)
    else => run.store_numbers(stage.words(0), stage, edit buffer)
  }
}

fn store_indicators(span: Span, block: Block, stage: Stage, edit buffer: [u8]) {
  Run { span, indicators: none, block }.store_numbers(stage.lengths(), stage, edit buffer)
}

inline fn Run.store_numbers(self, words: Words, stage: Stage, edit buffer: [u8]) {
  match @span.width {
    1 => @each_field(stage, edit buffer, (lane, edit field) => { field[0] = u8.wrap(words[lane]) })
    2 => @each_field(
      stage,
      edit buffer,
      (lane, edit field) => field.store_le16(0, u16.wrap(words[lane])),
    )
    4 => @each_field(
      stage,
      edit buffer,
      (lane, edit field) => field.store_le32(0, u32.wrap(words[lane])),
    )
    8 => @each_field(stage, edit buffer, (lane, edit field) => field.store_le64(0, words[lane]))
    else => panic("a number has 1, 2, 4 or 8 bytes")
  }
}

inline fn Run.store_numerals(self, stage: Stage, edit buffer: [u8]) {
  width = @span.width
  if 8 < width <= 16 {
    return @each_field(stage, edit buffer, (lane, edit field) => {
      field.store_le64(width - 8, stage.words(1)[lane] <<% (8 * (16 - width)))
      field.store_le64(0, stage.words(0)[lane])
    })
  }

  @each_field(stage, edit buffer, (lane, edit field) => {
    whole_words = min(width / 8, numeral_words)
    for index in 0..whole_words { field.store_le64(8 * index, stage.words(index)[lane]) }
    edit rest = field[8 * whole_words..]
    if whole_words == numeral_words { return rest.fill(0) }
    for index, edit byte in rest {
      byte = u8.wrap(stage.words(whole_words)[lane] >> (8 * index))
    }
  })
}

inline fn Run.store_strings(self, handles: Words, bytes: [u8], stage: Stage, edit buffer: [u8]) {
  match @span.width {
    4..=8 => @store_masked<4>(handles, bytes, stage, edit buffer)
    9..=16 => @store_masked<8>(handles, bytes, stage, edit buffer)
    17..=32 => @store_masked<16>(handles, bytes, stage, edit buffer)
    33..=64 => @store_masked<32>(handles, bytes, stage, edit buffer)
    65..=128 => @store_masked<64>(handles, bytes, stage, edit buffer)
    129..=192 => @store_masked<96>(handles, bytes, stage, edit buffer)
    else => @each_field(stage, edit buffer, (lane, edit field) => {
      store_padded(edit field, bytes[start_of(handles[lane])..][..Int(stage.words(0)[lane])])
    })
  }
}

inline fn Run.store_masked<n>(self, handles: Words, bytes: [u8], stage: Stage, edit buffer: [u8]) {
  require n <= @span.width <= 2 * n

  @each_field(stage, edit buffer, (lane, edit field) => {
    start = start_of(handles[lane])
    store_masked<n>(edit field, bytes[start..start + field.size], stage.words(0)[lane])
  })
}

// Lends each of the block's fields to `visit`, with its row's lane. All writing to an application's
// buffer goes through here.
inline fn Run.each_field(self, stage: Stage, edit buffer: [u8], visit: fn(Lane, edit [u8])) {
  require if @indicators is some(own) { own.stride == @span.stride and own.width == 4 }

  claim @may_change(old buffer, buffer)

  Span { offset, stride, width, .. } = @span
  Block { first_record, lanes, .. } = @block
  var start = @span.start(first_record)
  own = @indicators else {
    for lane in lanes.first..lanes.end {
      invariant start == offset + (first_record + lane - lanes.first) * stride

      visit(lane, edit buffer[start..start + width])
      start += stride
    }

    return
  }

  for lane in lanes.first..lanes.end {
    invariant start == offset + (first_record + lane - lanes.first) * stride

    visit(lane, edit buffer[start..start + width])
    buffer.store_le32(start + (own.offset - offset), u32.wrap(stage.lengths()[lane]))
    start += stride
  }
}

spec fn Run.may_change(self, before: [u8], after: [u8]) -> Bool {
  records = @block.end_record()
  after.size == before.size and every at in 0..before.size {
    after[at] == before[at]
      or @span.has(at, records)
      or (@indicators is some(own) and own.has(at, records))
  }
}
