// Shows that no store undoes an earlier one.

part of storing

spec fn Run.is_sound(self) -> Bool {
  @block.end_record() <= @span.count
    and if @indicators is some(own) {
      own.count == @span.count and are_apart(@span, own)
    } else {
      true
    }
}

spec fn Run.may_change(self, before: [u8], after: [u8]) -> Bool {
  after.size == before.size and every at in 0..before.size {
    after[at] == before[at]
      or @block.has(@span, at)
      or (@indicators is some(own) and @block.has(own, at))
  }
}

spec fn Run.field(self, buffer: [u8], lane: Int) -> [u8] {
  @span.bytes(buffer, @block.record_of(lane))
}

spec fn Run.indicator(self, buffer: [u8], lane: Int) -> [u8] {
  if @indicators is some(own) { own.bytes(buffer, @block.record_of(lane)) } else { [] }
}

spec fn Run.has_lengths(self, stage: Stage, buffer: [u8]) -> Bool {
  @indicators is none or every lane in @block.lanes.first..@block.lanes.end {
    is_word(@indicator(buffer, lane), stage.lengths()[lane])
  }
}

// Filling one record leaves the records before it alone.
proof fn keeps_earlier(run: Run, lane: Int, before: [u8], after: [u8]) {
  require run.is_sound(), run.block.lanes.has(lane), after.size == before.size
  require every at in 0..before.size {
    record = run.block.record_of(lane)
    after[at] == before[at]
      or run.span.covers(record, at)
      or (run.indicators is some(own) and own.covers(record, at))
  }

  claim run.may_change(before, after)
  claim every done in run.block.lanes.first..lane {
    run.field(after, done) == run.field(before, done)
      and run.indicator(after, done) == run.indicator(before, done)
  }

  prove every done in run.block.lanes.first..lane {
    run.field(after, done) == run.field(before, done)
      and run.indicator(after, done) == run.indicator(before, done)
  } by {
    (earlier, record) = (run.block.record_of(done), run.block.record_of(lane))
    if run.indicators is some(own) {
      prove not collide(run.span, earlier, own, record)
      prove not collide(run.span, record, own, earlier)
    }
  }
}

// Storing the indicators leaves the fields alone.
proof fn keeps_fields(fields: Span, indicators: Span, block: Block, before: [u8], after: [u8]) {
  require are_apart(fields, indicators), block.end_record() <= min(fields.count, indicators.count)
  require Run { span: indicators, indicators: none, block }.may_change(before, after)
  claim every record in block.first_record..block.end_record() {
    fields.bytes(after, record) == fields.bytes(before, record)
  }

  prove every record in block.first_record..block.end_record() {
    fields.bytes(after, record) == fields.bytes(before, record)
  } by {
    prove every at in 0..before.size {
      not (fields.covers(record, at) and block.has(indicators, at))
    }
  }
}

// A closure can only state a fact by calling a function such as these.
inline fn shows_word(field: [u8], word: u64) -> ProofOnly<Bool> { proof_only(is_word(field, word)) }

inline fn shows_packed(field: [u8], stage: Stage, lane: Lane) -> ProofOnly<Bool> {
  proof_only(is_packed(field, stage, lane))
}

inline fn shows_string(field: [u8], place: StringPlace, kept: u64) -> ProofOnly<Bool> {
  proof_only(is_string(field, place.bytes, place.start, kept))
}
