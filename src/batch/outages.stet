// Checks what an operator says of an outage, and has `catch_ups` plan the nights that make it up.
pub module

import ./catch_ups { Position, planned_position }
import ./days { Day, Span }
import ./placing
import ./plans { NoWorkdayLeft, Plan }
import ./progress
import ./schedules { CalendarExpired, JobId, Schedule }

// Every night before `since` went as planned, and nothing has run from then until `tonight`. For a
// job that got further than that, or not as far, `done` has the last date that it has covered.
pub data Outage { since: Day, tonight: Day, done: Map<Text, Day> = Map() }

pub type OutageError =
  | not_begun
  | unknown_job(Text)
  | done_before_start(Text)
  | done_in_future(Text)
  | ahead_of_supplier(job: Text, supplier: Text, date: Day)

pub OutageError is Shown {
  fn text(self) -> Text {
    match self {
      :not_begun => "the outage can't begin after tonight"
      :unknown_job(job) => "there's no job named {job}"
      :done_before_start(job) => "{job} can't have stopped before the eve of the schedule's start"
      :done_in_future(job) => "{job} can't have covered a date after tonight"
      :ahead_of_supplier(job, supplier, date) =>
        "{job} can't have covered {days.date_of(date)}, since {supplier} hasn't"
    }
  }
}

// Plans the nights from tonight until every job is back where it would have been, with their
// ordinary runs too. That can take several, since a missed run still waits for a workday, and an
// ordinary plan of those nights could put a run ahead of its supplier. Later nights are as usual.
pub fn catch_up(schedule: Schedule, outage: Outage) -> Plan
    fails OutageError | CalendarExpired | NoWorkdayLeft {
  claim if succeeds {
    identical(result.schedule, schedule) and result.recorded.is_empty()
  }

  // Each job goes on from the day after the last that it has covered.
  claim if succeeds {
    every id, track in result.tracks {
      if outage.done.get(schedule.jobs[id].name) is some(last) {
        track.first == last + 1
      } else {
        track.first
          == Plan(schedule, Span { first: outage.since, last: outage.since }).tracks[id]
            .end_before(outage.since)
      }
    }
  }

  // What can't have happened is refused, and nothing else is, unless a calendar ends too soon.
  claim if succeeds {
    is_possible(schedule, outage, result.tracks.map(track => track.first))
  }

  claim if placing.is_open_at_the_end(schedule) and not (fails CalendarExpired(_)) {
    succeeds
      == (outage.since <= outage.tonight
        and is_possible(
          schedule,
          outage,
          actual_position(schedule, outage, planned_position(schedule, outage.since)).firsts,
        ))
  }

  // A calendar only refuses it if it wouldn't be over by the earliest last date.
  claim if fails CalendarExpired(expired) {
    schedule.expires_as(expired)
      and expired.last_date < days.last_day
      and (expired.last_date < outage.tonight
        or catch_ups.lasts_past(
          schedule,
          actual_position(schedule, outage, planned_position(schedule, outage.since)),
          expired.last_date,
        ))
  }

  // Nothing is put on a night that has passed.
  claim if succeeds {
    result.nights.first == outage.tonight and every track in result.tracks {
      every run in track.runs { outage.tonight <= run.night }
    }
  }

  claim if succeeds { catch_ups.ends_when_level(result) }

  // These come first, so that a `since` that's after tonight is never blamed on a calendar.
  schedule.check_valid_on(outage.tonight)
  if outage.since > outage.tonight { fail OutageError.not_begun }

  planned = planned_position(schedule, outage.since)
  actual = actual_position(schedule, outage, planned)
  check_possible(schedule, outage, actual.firsts)
  catch_ups.plan_until_level(schedule, planned, actual)
}

// Returns where the jobs stand tonight, given where they should have stood as the outage began.
fn actual_position(schedule: Schedule, outage: Outage, planned: Position) -> Position {
  firsts = List.filled_by(planned.firsts.size, id => {
    first_uncovered(outage, schedule.jobs[id].name, planned.firsts[id])
  })

  Position { night: outage.tonight, firsts }
}

fn first_uncovered(outage: Outage, job: Str, planned: Int) -> Int {
  last = outage.done.get(job) else return planned
  last + 1
}

// The outage has begun, `done` has real jobs and dates, and no job has got further than a supplier.
pub spec fn is_possible(schedule: Schedule, outage: Outage, firsts: [Int]) -> Bool {
  outage.since <= outage.tonight
    and (every name, last in outage.done {
      schedule.jobs.any(job => job.name == name) and schedule.start - 1 <= last <= outage.tonight
    })
    and firsts.size == schedule.jobs.size
    and every id, suppliers in schedule.suppliers {
      every supplier in suppliers { firsts[id] <= firsts[supplier] }
    }
}

// Refuses what can't have happened, since a mistyped date would otherwise skip or repeat work.
fn check_possible(schedule: Schedule, outage: Outage, firsts: [Int]) {
  require firsts.size == schedule.jobs.size and outage.since <= outage.tonight
  claim succeeds == is_possible(schedule, outage, firsts)

  for name, last in outage.done {
    if schedule.find(name) is none { fail OutageError.unknown_job(name) }
    if last < schedule.start - 1 { fail OutageError.done_before_start(name) }
    if last > outage.tonight { fail OutageError.done_in_future(name) }
  }

  for id, job in schedule.jobs {
    if schedule.suppliers[id].first_where(other => firsts[other] < firsts[id]) is some(behind) {
      fail OutageError.ahead_of_supplier(job.name, schedule.jobs[behind].name, firsts[behind])
    }
  }
}

// A catch-up and the ordinary plan of the nights after it list each date once, from the first that
// a job hadn't covered to the last that it would have covered with no outage. They list no others.
pub proof fn repeats_and_skips_no_date(
  schedule: Schedule,
  outage: Outage,
  plan: Plan,
  after: Plan,
  id: JobId,
  day: Day,
) {
  require catch_up(schedule, outage) returns made and identical(made, plan)
  require catch_ups.is_ordinary_through(after, schedule, plan.nights.last)
    and after.nights.first == plan.nights.last + 1
  require id < schedule.jobs.size
  claim progress.times_listed(plan.runs(), id, day) + progress.times_listed(after.runs(), id, day)
    == Int(plan.tracks[id].first <= day and after.tracks[id].has_covered(day, after.nights.last))

  progress.nothing_before(plan, outage.tonight - 1)
  progress.no_date_is_repeated_or_skipped(plan, after, id, day)
}
