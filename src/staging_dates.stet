// Runs the conversions of dates and timestamps.

part of staging

// It isn't inline, so that its many loops stay out of the way of the other conversions'.
simd fn Stage.quick_dates(edit self, job: Job, source: Source, form: Form) -> u64 {
  cells = job.chunk.cells
  match (source, form) {
    (:days, :date_text(room)) => @quick_packed(job, lane => {
      (stamp, is_real) = Stamp.of_days(Int.wrap(cells[lane]))
      (spell_date(stamp.date), is_real & (date_size <= room))
    })
    (:micros, :timestamp_text(room)) => @quick_packed(job, lane => {
      (stamp, is_real) = Stamp.of_micros(Int.wrap(cells[lane]))
      text = spell_timestamp(stamp)
      (text, is_real & (text.size <= room))
    })
    (:days, _) => @quick_stamps(job, form, lane => Stamp.of_days(Int.wrap(cells[lane])))
    (:micros, _) => @quick_stamps(job, form, lane => Stamp.of_micros(Int.wrap(cells[lane])))
    // A column of plain dates has no times to read.
    (:text, _) => {
      longest = max_of_lanes(job.block.lanes, lane => u64(short_size_of(cells[lane])))
      if longest <= date_size { @quick_read<2>(job, form) } else { @quick_read<4>(job, form) }
    }
  }
}

// Reads the first n words of each text, which may run on into the arena's margin.
inline fn Stage.quick_read<n>(edit self, job: Job, form: Form) -> u64 {
  handles = job.chunk.cells
  var words = [[u64(0); page_size]; n]
  for lane in job.block.lanes.first..job.block.lanes.end {
    start = job.arena.bytes[start_of(handles[lane])..][..8 * n]
    for index in 0..n { words[index][lane] = start.load_le64(8 * index) }
  }

  @quick_stamps(job, form, lane => {
    size = short_size_of(handles[lane])
    if n == 2 {
      (stamp, is_real) = read_stamp([words[0][lane], words[1][lane], 0, 0], date_size)
      return (stamp, is_real & (size == date_size))
    }

    read_stamp([words[0][lane], words[1][lane], words[n - 2][lane], words[n - 1][lane]], size)
  })
}

// Puts each lane's stamp in one of the storages for dates.
inline fn Stage.quick_stamps(
  edit self,
  job: Job,
  form: Form,
  stamp_at: fn(Lane) -> (Stamp, Bool),
) -> u64 {
  match form {
    :date => @quick_packed(job, lane => {
      (stamp, is_real) = stamp_at(lane)
      (stamp.pack_date(), is_real & stamp.is_midnight())
    })
    :unix_days => @quick_packed(job, lane => {
      (stamp, is_real) = stamp_at(lane)
      (stamp.pack_days(), is_real & stamp.is_midnight())
    })
    :timestamp => @quick_packed(job, lane => {
      (stamp, is_real) = stamp_at(lane)
      (stamp.pack_timestamp(), is_real)
    })
    :unix_time(places) => {
      unit = Unit.new(places)
      @quick_packed(job, lane => {
        (stamp, is_real) = stamp_at(lane)
        (count, is_sure) = unit.count(stamp)
        (pack_count(count), is_real & is_sure)
      })
    }
    :date_text(_) | :timestamp_text(_) => @doubt_all(job)
  }
}

inline fn Stage.quick_packed(edit self, job: Job, convert: fn(Lane) -> (Packed, Bool)) -> u64 {
  @quick<5>(job, lane => {
    (Packed { size, words }, is_sure) = convert(lane)
    ([u64(size), words[0], words[1], words[2], words[3]], is_sure)
  })
}

fn Stage.exact_dates(
  edit self,
  job: Job,
  source: Source,
  form: Form,
  doubts: u64,
  edit problems: List<Problem>,
) {
  proved require job.step.conversion == :date(source, form)
  proved require job.is_sound() and job.has_values(doubts)
  claim @has_done(job, doubts, old problems, problems) and @keeps_others(old self, doubts)

  var rest = doubts
  while rest != 0 {
    lane = pop_lane(edit rest)
    {
      @accept(lane, convert_date(job.chunk.cells[lane], job.arena, source, form))
    } catch trouble {
      @reject(job, lane, trouble, edit problems)
    }
  }
}
