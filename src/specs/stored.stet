// Says what storing a stage has to leave in an application's buffers. None of this runs.

import ../arena { start_of }
import ../batch { Lane }
import ../layout { Placement }
import ../packed { packed_words }
import ../staging { Job, Stage }
import ./rules { patterns, unsigned }
import ./staged { packs_bytes }

// Whether the job's records exist, in one of so many buffers, with no indicator in a field.
pub spec fn can_store(job: Job, buffers: Int) -> Bool {
  Placement { field, indicator } = job.step.placement
  job.block.end_record() <= field.span.count
    and field.buffer < buffers
    and if indicator is some(own) {
      own.span.count == field.span.count and own.buffer < buffers and field.avoids(own)
    } else {
      true
    }
}

// Whether the job's fields and indicators have what's staged, and no other byte has changed.
pub spec fn is_stored(job: Job, stage: Stage, before: [List<u8>], after: [List<u8>]) -> Bool {
  Placement { field, indicator } = job.step.placement
  after.size == before.size
    and (every buffer in 0..before.size {
      after[buffer].size == before[buffer].size and every at in 0..before[buffer].size {
        after[buffer][at] == before[buffer][at]
          or (field.buffer == buffer and job.block.has(field.span, at))
          or (indicator is some(own) and own.buffer == buffer and job.block.has(own.span, at))
      }
    })
    and every lane in job.block.lanes.first..job.block.lanes.end {
      record = job.block.record_of(lane)
      is_field(field.bytes(after, record), job, stage, lane)
        and if indicator is some(own) {
          is_word(own.bytes(after, record), stage.lengths()[lane])
        } else {
          true
        }
    }
}

// Whether a field has what's staged for its lane.
pub spec fn is_field(field: [u8], job: Job, stage: Stage, lane: Lane) -> Bool {
  match job.step.conversion {
    :string(_, _, _) if job.step.stand_in is some(stand_in) and has_bit(job.chunk.nulls, lane) =>
      is_string(field, stand_in.bytes, 0, stage.words(0)[lane])
    :string(_, _, _) =>
      is_string(field, job.arena.bytes, start_of(job.chunk.cells[lane]), stage.words(0)[lane])
    _ if packs_bytes(job.step.conversion) => is_packed(field, stage, lane)
    else => is_word(field, stage.words(0)[lane])
  }
}

// Whether a field has the low bytes of a word.
pub spec fn is_word(field: [u8], word: u64) -> Bool {
  field.size is 1 | 2 | 4 | 8 and unsigned(field) == word % patterns(field.size)
}

// Whether a field has the bytes of a lane's words, and then only zeros.
pub spec fn is_packed(field: [u8], stage: Stage, lane: Lane) -> Bool {
  not field.is_empty() and every at, byte in field {
    byte
      == if at < 8 * packed_words {
        u8.wrap(stage.words(at / 8)[lane] >> (8 * (at % 8)))
      } else {
        0
      }
  }
}

pub spec fn is_string(field: [u8], bytes: [u8], start: Int, kept: u64) -> Bool {
  not field.is_empty() and every at, byte in field {
    if at < kept { bytes.get(start + at) == byte } else { byte == 0 }
  }
}
