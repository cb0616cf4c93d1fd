// What's left to run, going by a record.
pub module

import ./days { Day, Span }
import ./outages
import ./plans { NoWorkdayLeft, Plan }
import ./records { Record }
import ./schedules { CalendarExpired, JobId }

// Plans the nights from tonight until every job is back where the ordinary plan has it.
pub fn catch_up(record: Record) -> Plan fails CalendarExpired | NoWorkdayLeft {
  var plan = outages.catch_up_from(record.schedule, first_uncovered(record), record.tonight)
  plan.link_to(record.histories)
  plan
}

// Plans the first night of the catch-up, even if a calendar would end before that's over.
pub fn tonight(record: Record) -> Plan fails CalendarExpired | NoWorkdayLeft {
  nights = Span { first: record.tonight, last: record.tonight }
  var plan = Plan.resume(record.schedule, first_uncovered(record), nights)
  plan.link_to(record.histories)
  plan
}

fn first_uncovered(record: Record) -> List<Int> { record.histories.map(history => history.end) }

// `next` is none if the job is up to date.
pub data JobStatus { job: Text, next: NextRun? }

// The first run that a job has still to make, which is due by tonight.
pub data NextRun { dates: Span, due: Day, readiness: Readiness }

// A closed calendar comes first. Suppliers are named in the order of the job's `needs`.
pub type Readiness = closed | waits_for(List<Text>) | ready

// Returns each job's status, in the order of a night's jobs.
pub fn status(record: Record) -> List<JobStatus> fails CalendarExpired | NoWorkdayLeft {
  _ = tonight(record)  // It's refused whenever tonight's plan is.
  List.filled_by(record.histories.size, id => {
    JobStatus { job: record.schedule.jobs[id].name, next: next_run(record, id) }
  })
}

// A plan can't give this, since it has no run whose supplier isn't due to cover its dates.
fn next_run(record: Record, id: JobId) -> NextRun? {
  first = record.histories[id].end
  if first > record.tonight { return none }

  portions = record.schedule.jobs[id].portions(Span { first, last: record.tonight })
  next = try portions.first()
  NextRun { dates: next.dates, due: next.due, readiness: readiness(record, id, next.dates) }
}

fn readiness(record: Record, id: JobId, dates: Span) -> Readiness {
  if not record.schedule.jobs[id].calendar.is_workday(record.tonight) { return :closed }

  behind = record.suppliers_behind(id, dates, record.tonight)
  if behind.is_empty() { :ready } else { :waits_for(behind) }
}
