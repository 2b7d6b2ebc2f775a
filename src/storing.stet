// Stores what a conversion has staged in an application's buffers. Each loop runs a single step
// over a block of rows. Its body is lent only its own field's bytes, and can't reach any others.

part proofs/storing

import ./arena { start_of }
import ./batch { Lane }
import ./lanes { Words, has_lane }
import ./layout { Placement }
import ./packed { packed_words }
import ./span { Span, are_apart, collide }
import ./specs/stored { can_store, is_field, is_packed, is_stored, is_string, is_word }
import ./staging { Block, Job, Stage }
import ./strings { max_masked, store_masked, store_padded }

// Stores a step's fields and indicators, which must all be in this buffer.
internal inline fn store(job: Job, stage: Stage, edit buffer: [u8]) {
  proved require can_store(job, 1)
  claim is_stored(job, stage, [old buffer], [buffer])

  store_fields(job, stage, edit buffer)
  spec with_fields = buffer
  if job.step.placement.indicator is some(own) and not is_joint(job.step.placement) {
    store_indicators(own.span, job.block, stage, edit buffer)
    proof keeps_fields(job.step.placement.field.span, own.span, job.block, with_fields, buffer)
  }
}

internal inline fn store_many(job: Job, stage: Stage, edit buffers: [List<u8>]) {
  proved require can_store(job, buffers.size)
  claim is_stored(job, stage, old buffers, buffers)

  store_fields(job, stage, edit buffers[job.step.placement.field.buffer])
  spec with_fields = buffers[job.step.placement.field.buffer]
  if job.step.placement.indicator is some(own) and not is_joint(job.step.placement) {
    store_indicators(own.span, job.block, stage, edit buffers[own.buffer])
    proof if own.buffer == job.step.placement.field.buffer {
      keeps_fields(
        job.step.placement.field.span,
        own.span,
        job.block,
        with_fields,
        buffers[own.buffer],
      )
    }
  }
}

// Whether the indicator is the usual kind, an int32 in its field's record. One loop stores both.
inline fn is_joint(placement: Placement) -> Bool {
  placement.indicator is some(own)
    and own.buffer == placement.field.buffer
    and own.span.stride == placement.field.span.stride
    and own.span.width == 4
}

// The fields that one loop fills, and their indicators if it fills those too.
data Run { span: Span, indicators: Span?, block: Block }

inline fn run_of(job: Job) -> Run {
  placement = job.step.placement
  indicators = if is_joint(placement) { placement.indicator?.span } else { none }
  Run { span: placement.field.span, indicators, block: job.block }
}

simd fn store_fields(job: Job, stage: Stage, edit buffer: [u8]) {
  spec run = run_of(job)

  proved require run.is_sound()
  claim run.may_change(old buffer, buffer) and run.has_lengths(stage, buffer)
  claim every lane in job.block.lanes.first..job.block.lanes.end {
    is_field(run.field(buffer, lane), job, stage, lane)
  }

  fields = run_of(job)
  match job.step.conversion.shape() {
    :string if job.stand_in() is some(stand_in) =>
      store_with_stand_in(job, stand_in.bytes, stage, edit buffer)
    :string => {
      (handles, bytes) = (job.chunk.cells, job.arena.bytes)
      fields.store_strings(stage, edit buffer, lane => StringPlace {
        bytes,
        start: start_of(handles[lane]),
      })
    }
    :packed => fields.store_packed(stage, edit buffer)
    :number => fields.store_numbers(stage.words(0), stage, edit buffer)
  }
}

fn store_indicators(span: Span, block: Block, stage: Stage, edit buffer: [u8]) {
  spec run = Run { span, indicators: none, block }

  proved require run.is_sound()
  claim run.may_change(old buffer, buffer)
  claim every lane in block.lanes.first..block.lanes.end {
    is_word(run.field(buffer, lane), stage.lengths()[lane])
  }

  Run { span, indicators: none, block }.store_numbers(stage.lengths(), stage, edit buffer)
}

inline fn Run.store_numbers(self, words: Words, stage: Stage, edit buffer: [u8]) {
  proved require @is_sound()

  match @span.width {
    1 => @store_words<1>(words, stage, edit buffer)
    2 => @store_words<2>(words, stage, edit buffer)
    4 => @store_words<4>(words, stage, edit buffer)
    8 => @store_words<8>(words, stage, edit buffer)
    else => panic("a number has 1, 2, 4 or 8 bytes")
  }
}

inline fn Run.store_words<n>(self, words: Words, stage: Stage, edit buffer: [u8]) {
  proved require @is_sound()

  @each_field(
    stage,
    edit buffer,
    (lane, edit field) => store_word<n>(edit field, words[lane]),
    (lane, field) => shows_word(field, words[lane]),
  )
}

inline fn store_word<n>(edit field: [u8], word: u64) {
  require field.size == n
  claim is_word(field, word)

  match n {
    1 => field[0] = u8.wrap(word)
    2 => field.store_le16(0, u16.wrap(word))
    4 => field.store_le32(0, u32.wrap(word))
    else => field.store_le64(0, word)
  }
}

inline fn Run.store_packed(self, stage: Stage, edit buffer: [u8]) {
  proved require @is_sound()

  match @span.width {
    4..=7 => @store_each(stage, edit buffer, store_halves)
    8 => @store_each(stage, edit buffer, store_in_words<1>)
    9..=16 => @store_each(stage, edit buffer, store_in_words<2>)
    17..=24 => @store_each(stage, edit buffer, store_in_words<3>)
    25..=32 => @store_each(stage, edit buffer, store_in_words<4>)
    else => @store_each(stage, edit buffer, store_any_width)
  }
}

inline fn Run.store_each(
  self,
  stage: Stage,
  edit buffer: [u8],
  storer: fn(edit [u8], Stage, Lane),
) {
  proved require @is_sound()

  @each_field(
    stage,
    edit buffer,
    (lane, edit field) => storer(edit field, stage, lane),
    (lane, field) => shows_packed(field, stage, lane),
  )
}

inline fn store_halves(edit field: [u8], stage: Stage, lane: Lane) {
  require 4 <= field.size < 8
  claim is_packed(field, stage, lane)

  word = stage.words(0)[lane]
  field.store_le32(field.size - 4, u32.wrap(word >> (8 * (field.size - 4))))
  field.store_le32(0, u32.wrap(word))
}

// The last word goes first, since the one before it may have to cover its start.
inline fn store_in_words<n>(edit field: [u8], stage: Stage, lane: Lane) {
  require max(8, 8 * n - 7) <= field.size <= 8 * n
  claim is_packed(field, stage, lane)

  field.store_le64(field.size - 8, stage.words(n - 1)[lane] <<% (8 * (8 * n - field.size)))
  for index in 0..n - 1 { field.store_le64(8 * index, stage.words(index)[lane]) }
}

inline fn store_any_width(edit field: [u8], stage: Stage, lane: Lane) {
  require not field.is_empty()
  claim is_packed(field, stage, lane)

  whole_words = min(field.size / 8, packed_words)
  for index in 0..whole_words { field.store_le64(8 * index, stage.words(index)[lane]) }
  edit rest = field[8 * whole_words..]
  if whole_words == packed_words { return rest.fill(0) }
  for index, edit byte in rest {
    byte = u8.wrap(stage.words(whole_words)[lane] >> (8 * index))
  }
}

// A null's text comes from the stand-in. This isn't inline, so that its loops stay out of the way
// of those for bindings with no stand-in.
simd fn store_with_stand_in(job: Job, stand_in: [u8], stage: Stage, edit buffer: [u8]) {
  spec run = run_of(job)

  proved require run.is_sound() and job.step.conversion is :string(_, _, _)
  proved require job.step.stand_in is some(own) and own.bytes == stand_in
  claim run.may_change(old buffer, buffer) and run.has_lengths(stage, buffer)
  claim every lane in job.block.lanes.first..job.block.lanes.end {
    is_field(run.field(buffer, lane), job, stage, lane)
  }

  // Nulls are hard to predict, so this indexes where an `if` would branch.
  (handles, nulls) = (job.chunk.cells, job.chunk.nulls)
  lists = [job.arena.bytes[..], stand_in]
  run_of(job).store_strings(stage, edit buffer, lane => {
    is_null = has_lane(nulls, lane)
    StringPlace { bytes: lists[Int(is_null)], start: start_of(handles[lane]) * Int(not is_null) }
  })
}

// Where a lane's text or bytes begin.
data StringPlace { bytes: [u8], start: Size }

inline fn Run.store_strings(
  self,
  stage: Stage,
  edit buffer: [u8],
  place_of: readonly fn(Lane) -> StringPlace,
) {
  proved require @is_sound()
  claim @may_change(old buffer, buffer) and @has_lengths(stage, buffer)
  claim every lane in @block.lanes.first..@block.lanes.end {
    shows_string(@field(buffer, lane), place_of(lane), stage.words(0)[lane])
  }

  match @span.width {
    4..=8 => @store_masked<4>(stage, edit buffer, place_of)
    9..=16 => @store_masked<8>(stage, edit buffer, place_of)
    17..=32 => @store_masked<16>(stage, edit buffer, place_of)
    33..=64 => @store_masked<32>(stage, edit buffer, place_of)
    65..=128 => @store_masked<64>(stage, edit buffer, place_of)
    width if 128 < width <= max_masked =>
      @store_masked<max_masked / 2>(stage, edit buffer, place_of)
    else => @each_field(
      stage,
      edit buffer,
      (lane, edit field) => {
        StringPlace { bytes, start } = place_of(lane)
        store_padded(edit field, bytes[start..][..Int(stage.words(0)[lane])])
      },
      (lane, field) => shows_string(field, place_of(lane), stage.words(0)[lane]),
    )
  }
}

inline fn Run.store_masked<n>(
  self,
  stage: Stage,
  edit buffer: [u8],
  place_of: readonly fn(Lane) -> StringPlace,
) {
  proved require @is_sound()

  require n <= @span.width <= 2 * n

  @each_field(
    stage,
    edit buffer,
    (lane, edit field) => {
      StringPlace { bytes, start } = place_of(lane)
      store_masked<n>(edit field, bytes[start..start + field.size], stage.words(0)[lane])
    },
    (lane, field) => shows_string(field, place_of(lane), stage.words(0)[lane]),
  )
}

// Lends each of the block's fields to `visit`, with its row's lane. All writing to an application's
// buffer goes through here. `is_filled` never runs, and says what a visit leaves in a field.
inline fn Run.each_field(
  self,
  stage: Stage,
  edit buffer: [u8],
  visit: fn(Lane, edit [u8]),
  is_filled: fn(Lane, [u8]) -> ProofOnly<Bool>,
) {
  require if @indicators is some(own) { own.stride == @span.stride and own.width == 4 }
  proved require @is_sound()
  claim @may_change(old buffer, buffer) and @has_lengths(stage, buffer)
  claim every lane in @block.lanes.first..@block.lanes.end { is_filled(lane, @field(buffer, lane)) }

  Span { offset, stride, width, .. } = @span
  Block { first_record, lanes, .. } = @block
  var start = @span.start(first_record)
  own = @indicators else {
    for lane in lanes.first..lanes.end {
      invariant start == offset + (first_record + lane - lanes.first) * stride
      invariant @may_change(old buffer, buffer)
      invariant every done in lanes.first..lane { is_filled(done, @field(buffer, done)) }

      spec before = buffer
      visit(lane, edit buffer[start..start + width])
      proof keeps_earlier(self, lane, before, buffer)
      start += stride
    }

    return
  }

  for lane in lanes.first..lanes.end {
    invariant start == offset + (first_record + lane - lanes.first) * stride
    invariant @may_change(old buffer, buffer)
    invariant every done in lanes.first..lane {
      is_filled(done, @field(buffer, done))
        and is_word(@indicator(buffer, done), stage.lengths()[done])
    }

    spec before = buffer
    visit(lane, edit buffer[start..start + width])
    spec visited = buffer
    buffer.store_le32(start + (own.offset - offset), u32.wrap(stage.lengths()[lane]))
    proof keeps_earlier(self, lane, before, buffer)
    prove not collide(@span, @block.record_of(lane), own, @block.record_of(lane))
    prove @field(buffer, lane) == @field(visited, lane)
    prove is_word(@indicator(buffer, lane), stage.lengths()[lane])
    start += stride
  }
}
