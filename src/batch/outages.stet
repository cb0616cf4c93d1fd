// Plans the catch-up after an outage.
import ./days { Day, Span }
import ./plans { Plan }
import ./schedules { Schedule }

// Every night before `since` went as planned, and nothing has run from then until `tonight`. For a
// job that got further than that, or not as far, `done` has the last date that it has covered.
pub data Outage { since: Day, tonight: Day, done: Map<Text, Day> = Map() }

pub type OutageError =
  | not_begun
  | unknown_job(Text)
  | done_before_start(Text)
  | done_in_future(Text)
  | ahead_of_supplier(job: Text, supplier: Text, date: Day)

pub OutageError is Shown {
  fn text(self) -> Text {
    match self {
      :not_begun => "the outage can't begin after tonight"
      :unknown_job(job) => "there's no job named {job}"
      :done_before_start(job) => "{job} can't have stopped before the eve of the schedule's start"
      :done_in_future(job) => "{job} can't have covered a date after tonight"
      :ahead_of_supplier(job, supplier, date) =>
        "{job} can't have covered {days.date_of(date)}, since {supplier} hasn't"
    }
  }
}

// Plans the nights from tonight until every job is back where it would have been, with their
// ordinary runs too. That can take several, since a missed run still waits for a workday, and an
// ordinary plan of those nights could put a run ahead of its supplier. Later nights are as usual.
pub fn catch_up(schedule: Schedule, outage: Outage) -> Plan {
  claim if succeeds { identical(result.schedule, schedule) }

  // Each job goes on from the day after the last that it has covered.
  claim if succeeds {
    every id, track in result.tracks {
      if outage.done.get(schedule.jobs[id].name) is some(last) {
        track.first == last + 1
      } else {
        track.first
          == Plan(schedule, Span { first: outage.since, last: outage.since }).tracks[id]
            .end_before(outage.since)
      }
    }
  }

  // Nothing is put on a night that has passed.
  claim if succeeds {
    result.nights.first == outage.tonight and every track in result.tracks {
      every run in track.runs { outage.tonight <= run.night }
    }
  }

  planned = planned_firsts(schedule, outage.since)
  actual =
    List.filled_by(planned.size, id => first_uncovered(outage, schedule.jobs[id].name, planned[id]))
  check_possible(schedule, outage, actual)

  // This looks twice as far ahead each time, until it finds the night on which the two plans meet.
  var horizon = outage.tonight
  loop {
    usual = Plan.resume(copy schedule, planned, Span { first: outage.since, last: horizon })
    resumed = Plan.resume(copy schedule, actual, Span { first: outage.tonight, last: horizon })
    if resumed.nights.days().first_where(night => are_level(resumed, usual, night)) is some(last) {
      return Plan.resume(schedule, actual, Span { first: outage.tonight, last })
    }

    if horizon == days.last_day { return resumed }
    horizon = min(horizon + (horizon - outage.tonight) + 1, days.last_day)
  }
}

// Returns each job's first uncovered date, if every night before this one went as planned.
fn planned_firsts(schedule: Schedule, night: Day) -> List<Int> {
  Plan(schedule, Span { first: night, last: night }).tracks.map(track => track.end_before(night))
}

fn first_uncovered(outage: Outage, job: Str, planned: Int) -> Int {
  last = outage.done.get(job) else return planned
  last + 1
}

// Refuses what can't have happened, since a mistyped date would otherwise skip or repeat work.
fn check_possible(schedule: Schedule, outage: Outage, firsts: [Int]) {
  if outage.since > outage.tonight { fail OutageError.not_begun }
  for name, last in outage.done {
    if schedule.find(name) is none { fail OutageError.unknown_job(name) }
    if last < schedule.start - 1 { fail OutageError.done_before_start(name) }
    if last > outage.tonight { fail OutageError.done_in_future(name) }
  }

  for id, job in schedule.jobs {
    if schedule.suppliers[id].first_where(other => firsts[other] < firsts[id]) is some(behind) {
      fail OutageError.ahead_of_supplier(job.name, schedule.jobs[behind].name, firsts[behind])
    }
  }
}

// Whether both plans have each job at the same date when this night is over.
fn are_level(a: Plan, b: Plan, night: Day) -> Bool {
  for id, track in a.tracks {
    if track.end_before(night + 1) != b.tracks[id].end_before(night + 1) { return false }
  }

  true
}
