// Runs the quick form of each conversion of dates and timestamps.

part of staging

// It isn't inline, so that its many loops stay out of the way of the other conversions'.
simd fn Stage.quick_dates(edit self, job: Job, source: Source, form: Form) -> u64 {
  proved require job.step.conversion == :date(source, form) and job.is_sound()
  claim @is_right_but_for(job, result)

  cells = job.chunk.cells
  match (source, form) {
    (:days, :date_text(room)) => @quick_packed(
      job,
      lane => Stamp.of_days(Int.wrap(cells[lane])),
      stamp => to_date_text(stamp, room),
    )
    (:micros, :timestamp_text(room)) => @quick_packed(
      job,
      lane => Stamp.of_micros(Int.wrap(cells[lane])),
      stamp => to_timestamp_text(stamp, room),
    )
    (:days, _) => @quick_stamps(job, form, lane => Stamp.of_days(Int.wrap(cells[lane])))
    (:micros, _) => @quick_stamps(job, form, lane => Stamp.of_micros(Int.wrap(cells[lane])))
    // A column of plain dates has no times to read.
    (:text, _) => {
      longest = max_of_lanes(job.block.lanes, lane => u64(short_size_of(cells[lane])))
      if longest <= date_size { @quick_read<2>(job, form) } else { @quick_read<4>(job, form) }
    }
  }
}

inline fn Stage.quick_read<n>(edit self, job: Job, form: Form) -> u64 {
  proved require job.step.conversion == :date(:text, form) and job.is_sound()
  claim @is_right_but_for(job, result)

  words = gather<n>(job.block.lanes, job.chunk.cells, job.arena)
  @quick_stamps(job, form, lane => read_gathered<n>(words, lane, job.chunk.cells[lane]))
}

// Puts each lane's stamp in one of the storages for dates.
inline fn Stage.quick_stamps(
  edit self,
  job: Job,
  form: Form,
  stamp_at: fn(Lane) -> (Stamp, Bool),
) -> u64 {
  proved require job.step.conversion is :date(_, own) and own == form
  proved require every lane in job.block.lanes.first..job.block.lanes.end {
    if stamp_at(lane).1 { job.has_stamp(lane, stamp_at(lane).0) }
  }

  claim @is_right_but_for(job, result)

  match form {
    :date => @quick_packed(job, stamp_at, to_date)
    :unix_days => @quick_packed(job, stamp_at, to_unix_days)
    :timestamp => @quick_packed(job, stamp_at, to_timestamp)
    :unix_time(places) => {
      unit = Unit.new(places)
      @quick_packed(job, stamp_at, stamp => to_unix_time(stamp, unit))
    }
    :date_text(_) | :timestamp_text(_) => @doubt_all(job)
  }
}

inline fn Stage.quick_packed(
  edit self,
  job: Job,
  stamp_at: fn(Lane) -> (Stamp, Bool),
  convert: fn(Stamp) -> (Packed, Bool),
) -> u64 {
  proved require job.step.conversion is :date(_, _)
  proved require every lane in job.block.lanes.first..job.block.lanes.end {
    (stamp, is_real) = stamp_at(lane)
    if is_real and convert(stamp).1 { job.allows_date(lane, convert(stamp).0) }
  }

  claim @is_right_but_for(job, result)

  @quick<packed_words>(job, lane => {
    (stamp, is_real) = stamp_at(lane)
    (value, is_sure) = convert(stamp)
    (from_packed(value), is_real & is_sure)
  })
}
