// Takes a run out of the record, so that it can be made again.
part of records

// A job that needs job `id` has a run with one of this run's dates, on its night or a later one.
pub spec fn Record.has_supplied(self, id: Int, run: FinishedRun) -> Bool {
  any other, history in @histories {
    (any supplier in @schedule.suppliers[other] { supplier == id })
      and any later in history.runs { later.dates.overlaps(run.dates) and run.night <= later.night }
  }
}

// Takes back a job's last run, so that its dates are owed again. The caller has to drop its stored
// entry. Any run that it supplied has to go first, or that would come before its supplier.
pub fn Record.take_back(edit self, run: FinishedRun) fails RecordError {
  claim if succeeds {
    any job in @schedule.jobs { job.name == run.job }
  }

  // It accepts a job's last run if that has supplied no other, and nothing else.
  claim every id, job in @schedule.jobs {
    if job.name == run.job {
      succeeds
        == ((old @histories)[id].runs.last() == run.of_job(id)
          and not (old self).has_supplied(id, run))
    }
  }

  // A refusal changes nothing. Otherwise the run is removed, and nothing else is touched.
  claim if fails { identical(self, old self) }
  claim identical(self, Record { ..old self, histories: @histories })
  claim if succeeds {
    every id, before in old @histories {
      if @schedule.jobs[id].name == run.job {
        before.runs == @histories[id].runs + [run.of_job(id)]
          and @histories[id].first == before.first
          and @histories[id].end == run.dates.first
      } else {
        identical(@histories[id], before)
      }
    }
  }

  // No run that stays loses a date that a supplier had covered by its night.
  claim every id, history in @histories {
    every kept in history.runs {
      every supplier in @schedule.suppliers[id] {
        every day in kept.dates.first..kept.dates.last + 1 {
          if (old @histories)[supplier].has_covered(day, kept.night) {
            @histories[supplier].has_covered(day, kept.night)
          }
        }
      }
    }
  }

  id = @ids.get(run.job) else fail RecordError.unknown_job(run.job)
  @check_is_last(id, run)

  supplied = @jobs_supplied(id, run)
  if not supplied.is_empty() { fail RecordError.has_supplied(run, supplied) }

  @histories[id].pop()
}

// Refuses anything but the job's last run, and says what the record has for those dates.
fn Record.check_is_last(self, id: JobId, run: FinishedRun) {
  history = @histories[id]
  if history.runs.last() is some(last) {
    if last == run.of_job(id) { return }
    if history.runs.has(run.of_job(id)) { fail RecordError.not_last(@as_finished(last)) }
  }

  if history.covering(run.dates).last() is some(other) {
    fail RecordError.not_exact(@as_finished(other))
  }

  if @schedule.start <= run.dates.first < history.first {
    fail RecordError.before_record(run.job, run.dates.first)
  }

  fail RecordError.not_recorded(run)
}

// Names the jobs with a recorded run that this one supplied. A run from an earlier night can't have
// used it, and was made before its job needed this one.
fn Record.jobs_supplied(self, id: JobId, run: FinishedRun) -> List<Text> {
  require id < @histories.size
  claim result.is_empty() == not @has_supplied(id, run)

  var names = List<Text>()
  for other, history in @histories {
    if @schedule.suppliers[other].has(id)
        and history.covering(run.dates).any(later => run.night <= later.night) {
      names.push(@schedule.jobs[other].name)
    }
  }

  names
}
