// What's left to run, going by a record. Call `Record.check_names` first, to notice a renamed job.
pub module

import ./catch_ups { Position }
import ./days { Day, Span }
import ./placing
import ./plans { NoWorkdayLeft, Plan }
import ./records { Record }
import ./schedules { CalendarExpired, JobId }

// Plans the nights from tonight until every job is back where the ordinary plan has it.
pub fn catch_up(record: Record) -> Plan fails CalendarExpired | NoWorkdayLeft {
  claim if succeeds {
    goes_on_from(result, record) and catch_ups.ends_when_level(result)
  }

  claim if fails CalendarExpired(expired) {
    catch_ups.outlasts(record.schedule, position_of(record), expired)
  }

  claim if fails NoWorkdayLeft(_) { not placing.is_open_at_the_end(record.schedule) }

  planned = catch_ups.planned_position(record.schedule, record.tonight)
  var plan = catch_ups.plan_until_level(record.schedule, planned, position_of(record))
  plan.link_to(record.histories)
  plan
}

// Plans the first night of the catch-up, even if a calendar would end before that's over.
pub fn tonight(record: Record) -> Plan fails CalendarExpired | NoWorkdayLeft {
  claim if succeeds {
    goes_on_from(result, record) and result.nights.last == record.tonight
  }

  claim (fails CalendarExpired(_)) == not record.schedule.is_valid_on(record.tonight)
  claim if fails NoWorkdayLeft(_) { not placing.is_open_at_the_end(record.schedule) }

  nights = Span { first: record.tonight, last: record.tonight }
  var plan = Plan.resume(record.schedule, position_of(record).firsts, nights)
  plan.link_to(record.histories)
  plan
}

// The plan begins tonight, with each job just where the record leaves it.
pub spec fn goes_on_from(plan: Plan, record: Record) -> Bool {
  identical(plan.schedule, record.schedule)
    and identical(plan.recorded, record.histories)
    and plan.nights.first == record.tonight
    and every id, track in plan.tracks { track.first == record.histories[id].end }
}

// A recorded date is never listed to run again.
pub proof fn lists_no_recorded_date(plan: Plan, record: Record) {
  require goes_on_from(plan, record)
  claim every run in plan.runs() { record.histories[run.job].end <= run.dates.first }
}

fn position_of(record: Record) -> Position {
  Position { night: record.tonight, firsts: record.histories.map(history => history.end) }
}

// `next` is none if the job is up to date.
pub data JobStatus { job: Text, next: NextRun? }

// The first run that a job has still to make, which is due by tonight.
pub data NextRun { dates: Span, due: Day, readiness: Readiness }

// A closed calendar comes first. Suppliers are named in the order of the job's `needs`.
pub type Readiness = closed | waits_for(List<Text>) | ready

// Returns each job's status, in the order of a night's jobs.
pub fn status(record: Record) -> List<JobStatus> fails CalendarExpired | NoWorkdayLeft {
  _ = tonight(record)  // It's refused whenever tonight's plan is.
  List.filled_by(record.histories.size, id => {
    JobStatus { job: record.schedule.jobs[id].name, next: next_run(record, id) }
  })
}

// A plan can't give this, since it has no run whose supplier isn't due to cover its dates.
fn next_run(record: Record, id: JobId) -> NextRun? {
  first = record.histories[id].end
  if first > record.tonight { return none }

  portions = record.schedule.jobs[id].portions(Span { first, last: record.tonight })
  next = try portions.first()
  NextRun { dates: next.dates, due: next.due, readiness: readiness(record, id, next.dates) }
}

fn readiness(record: Record, id: JobId, dates: Span) -> Readiness {
  if not record.schedule.jobs[id].calendar.is_workday(record.tonight) { return :closed }

  behind = record.suppliers_behind(id, dates, record.tonight)
  if behind.is_empty() { :ready } else { :waits_for(behind) }
}
