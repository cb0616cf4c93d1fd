// Proves that what tonight's plan lists can be recorded in that order, that taking a run back
// undoes its recording, and that a rename is noticed. Nothing here runs.
import ./backlog
import ./days { Day }
import ./plans { Plan }
import ./records { Entry, FinishedRun, Record }
import ./schedules { JobId, Schedule }
import ./tracks { Run }

// This isn't a lemma, since a claim can't make a call that edits the record.
pub fn accepts_in_order(edit record: Record, plan: Plan) -> Bool {
  proved require backlog.goes_on_from(plan, record) and plan.nights.last == record.tonight
  claim succeeds and result

  runs = plan.runs()
  for done, run in runs {
    invariant identical(record.schedule, plan.schedule) and record.tonight == plan.nights.last
    invariant has_reached(record, plan, runs, done)

    finished = record.as_finished(run)
    proof is_recorded_first(record, plan, runs, done, run.job, run.dates.first - 1)
    prove record.histories[run.job].end == run.dates.first
    prove every supplier in plan.schedule.suppliers[run.job] {
      run.dates.last < record.histories[supplier].end
    } by {
      is_recorded_first(record, plan, runs, done, supplier, run.dates.last)
    }

    prove record.allows(run.job, finished)
    if not record.finish(finished) { return false }
  }

  true
}

// The record has the dates from before the plan and those of the first `done` runs, and none of the
// other runs' dates.
spec fn has_reached(record: Record, plan: Plan, runs: [Run], done: Int) -> Bool {
  record.histories.size == plan.tracks.size and every id, history in record.histories {
    plan.tracks[id].first <= history.end and every i, run in runs {
      if run.job == id {
        if i < done { run.dates.last < history.end } else { history.end <= run.dates.first }
      }
    }
  }
}

// A date that the next run builds on, of its own job or of a supplier, is in the record already.
proof fn is_recorded_first(
  record: Record,
  plan: Plan,
  runs: [Run],
  done: Size,
  id: Size,
  day: Int,
) {
  require runs == plan.runs()
  require done < runs.size and id < plan.tracks.size and has_reached(record, plan, runs, done)
  require plans.lead_up_to(plan.recorded, plan.tracks, plan.nights.first)
  require (id == runs[done].job and day == runs[done].dates.first - 1)
    or (plan.schedule.suppliers[runs[done].job].has(id) and day == runs[done].dates.last)
  claim day < record.histories[id].end

  // Either it's from before the plan, or one of tonight's runs has it, and that's listed earlier.
  track = plan.tracks[id]
  prove track.has_covered(day, runs[done].night)
  if track.first <= day { tracks.has_run(track, day) }
}

// Every answer is worked out from the record, so none can tell that the run was ever in it.
pub fn leaves_no_trace(before: Record, run: FinishedRun) -> Bool {
  claim if succeeds { result }

  var record = copy before
  record.restore(:finished(run))
  record.take_back(run)
  record == before
}

// Asking twice never takes back an earlier run.
pub fn refuses_a_repeat(edit record: Record, run: FinishedRun) -> Bool {
  claim if succeeds { result }

  record.take_back(run)
  record.take_back(run) catch _ { return true }
  false
}

// A job has entries under a name that has left the schedule, and none under its fresh one. Whatever
// else the entries and the schedule have, it can't get past the check and owe its dates again.
pub fn notices_a_rename(
  schedule: Schedule,
  tonight: Day,
  entries: [Entry],
  renamed: JobId,
) -> Bool {
  proved require renamed < schedule.jobs.size
  proved require any entry in entries { schedule.find(entry.job()) is none }
  proved require every entry in entries { entry.job() != schedule.jobs[renamed].name }
  claim if succeeds { result }

  var record = Record(schedule, tonight)
  for done, entry in entries {
    invariant identical(record.schedule, schedule) and not record.has_entry(renamed)
    invariant every i in 0..done {
      if schedule.find(entries[i].job()) is none { record.has_removed_job() }
    }

    record.restore(entry)
  }

  record.check_names() catch _ { return true }
  false
}
