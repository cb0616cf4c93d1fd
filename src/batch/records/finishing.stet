// Judges a run that has just finished, and adds it to the record.
part of records

// The run goes on from where job `id` has got to, and keeps the rules of that job.
pub spec fn Record.allows(self, id: Int, run: FinishedRun) -> Bool {
  (job, history) = (@schedule.jobs[id], @histories[id])
  run.dates.first == history.end
    and run.dates.last <= run.night <= @tonight
    and (if history.runs.last() is some(previous) { previous.night <= run.night })
    and job.calendar.is_open(run.night)
    and (not job.respects_month_ends or days.is_same_month(run.dates.first, run.dates.last))
    and every supplier in @schedule.suppliers[id] {
      every day in run.dates.first..run.dates.last + 1 {
        @histories[supplier].has_covered(day, run.night)
      }
    }
}

// Adds a run that has just finished, which needn't be due or whole. Returns true if the caller has
// to store its entry, and false if it's recorded already.
pub fn Record.finish(edit self, run: FinishedRun) -> Bool fails RecordError {
  claim identical(@schedule, old @schedule) and @tonight == old @tonight
  claim if succeeds {
    any job in @schedule.jobs { job.name == run.job }
  }

  // It accepts a retry, or a run that's allowed, and nothing else.
  claim every id, job in @schedule.jobs {
    if job.name == run.job {
      if (old @histories)[id].runs.has(run.of_job(id)) {
        succeeds and not result
      } else if (old self).allows(id, run) {
        succeeds and result
      } else {
        fails
      }
    }
  }

  // A refusal or a retry changes nothing. Otherwise the run is added, and no other is touched.
  claim if fails or not result { identical(self, old self) }
  claim if succeeds and result {
    every id, before in old @histories {
      if @schedule.jobs[id].name == run.job {
        @histories[id].runs == before.runs + [run.of_job(id)]
          and @histories[id].first == before.first
          and @histories[id].end == run.dates.last + 1
      } else {
        identical(@histories[id], before)
      }
    }
  }

  // A job that has moved on isn't ahead of any supplier.
  claim every id, history in @histories {
    if history.end != (old @histories)[id].end {
      every supplier in @schedule.suppliers[id] { history.end <= @histories[supplier].end }
    }
  }

  id = @ids.get(run.job) else fail RecordError.unknown_job(run.job)
  if @histories[id].runs.has(run.of_job(id)) { return false }

  @check_is_next(id, run)
  @check_keeps_rules(id, run)
  @push(id, run)
  true
}

fn Record.check_keeps_rules(self, id: JobId, run: FinishedRun) {
  job = @schedule.jobs[id]
  if @histories[id].runs.last() is some(previous) and run.night < previous.night {
    fail RecordError.before_previous_run(run.job, previous.night)
  }

  if not job.calendar.is_workday(run.night) { fail RecordError.closed(run.job, run.night) }
  if run.dates.last > run.night { fail RecordError.after_its_night(run.dates.last, run.night) }

  behind = @suppliers_behind(id, run.dates, run.night)
  if not behind.is_empty() { fail RecordError.ahead_of_suppliers(run, behind) }

  if job.respects_month_ends and not days.is_same_month(run.dates.first, run.dates.last) {
    fail RecordError.crosses_month_end(run.job, run.dates)
  }
}

// Names the job's suppliers that the record doesn't show covering all these dates by this night.
internal fn Record.suppliers_behind(self, id: JobId, dates: Span, night: Day) -> List<Text> {
  require id < @histories.size
  claim result.is_empty() == every supplier in @schedule.suppliers[id] {
    every day in dates.first..dates.last + 1 { @histories[supplier].has_covered(day, night) }
  }

  @schedule.suppliers[id]
    .filter(supplier => not @histories[supplier].shows_covered(dates, night))
    .map(supplier => @schedule.jobs[supplier].name)
}
