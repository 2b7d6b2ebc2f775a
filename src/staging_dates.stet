// Runs the conversions of dates and timestamps.

part of staging

fn Stage.exact_dates(
  edit self,
  job: Job,
  source: Source,
  form: Form,
  doubts: u64,
  edit problems: List<Problem>,
) {
  proved require job.step.conversion == :date(source, form)
  proved require job.is_sound() and job.has_values(doubts)
  claim @has_done(job, doubts, old problems, problems) and @keeps_others(old self, doubts)

  var rest = doubts
  while rest != 0 {
    lane = pop_lane(edit rest)
    {
      @accept(lane, convert_date(job.chunk.cells[lane], job.arena, source, form))
    } catch trouble {
      @reject(job, lane, trouble, edit problems)
    }
  }
}
