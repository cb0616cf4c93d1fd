// Plans the catch-up after an outage.
pub module

import ./days { Day, Span }
import ./placing
import ./plans { NoWorkdayLeft, Plan }
import ./progress
import ./schedules { CalendarExpired, JobId, Schedule }

// Every night before `since` went as planned, and nothing has run from then until `tonight`. For a
// job that got further than that, or not as far, `done` has the last date that it has covered.
pub data Outage { since: Day, tonight: Day, done: Map<Text, Day> = Map() }

pub type OutageError =
  | not_begun
  | unknown_job(Text)
  | done_before_start(Text)
  | done_in_future(Text)
  | ahead_of_supplier(job: Text, supplier: Text, date: Day)

pub OutageError is Shown {
  fn text(self) -> Text {
    match self {
      :not_begun => "the outage can't begin after tonight"
      :unknown_job(job) => "there's no job named {job}"
      :done_before_start(job) => "{job} can't have stopped before the eve of the schedule's start"
      :done_in_future(job) => "{job} can't have covered a date after tonight"
      :ahead_of_supplier(job, supplier, date) =>
        "{job} can't have covered {days.date_of(date)}, since {supplier} hasn't"
    }
  }
}

// Plans the nights from tonight until every job is back where it would have been, with their
// ordinary runs too. That can take several, since a missed run still waits for a workday, and an
// ordinary plan of those nights could put a run ahead of its supplier. Later nights are as usual.
pub fn catch_up(schedule: Schedule, outage: Outage) -> Plan
    fails OutageError | CalendarExpired | NoWorkdayLeft {
  claim if succeeds {
    identical(result.schedule, schedule) and result.recorded.is_empty()
  }

  // Each job goes on from the day after the last that it has covered.
  claim if succeeds {
    every id, track in result.tracks {
      if outage.done.get(schedule.jobs[id].name) is some(last) {
        track.first == last + 1
      } else {
        track.first
          == Plan(schedule, Span { first: outage.since, last: outage.since }).tracks[id]
            .end_before(outage.since)
      }
    }
  }

  // What can't have happened is refused, and nothing else is, unless a calendar ends too soon.
  claim if succeeds {
    is_possible(schedule, outage, result.tracks.map(track => track.first))
  }

  claim if placing.is_open_at_the_end(schedule) and not (fails CalendarExpired(_)) {
    succeeds
      == (outage.since <= outage.tonight
        and is_possible(
          schedule,
          outage,
          actual_firsts(schedule, outage, planned_firsts(schedule, outage.since)),
        ))
  }

  // A calendar only refuses it if it wouldn't be over by the earliest last date.
  claim if fails CalendarExpired(expired) {
    schedule.expires_as(expired)
      and expired.last_date < days.last_day
      and (expired.last_date < outage.tonight
        or lasts_past(
          schedule,
          actual_firsts(schedule, outage, planned_firsts(schedule, outage.since)),
          outage.tonight,
          expired.last_date,
        ))
  }

  // Nothing is put on a night that has passed.
  claim if succeeds {
    result.nights.first == outage.tonight and every track in result.tracks {
      every run in track.runs { outage.tonight <= run.night }
    }
  }

  claim if succeeds { ends_when_level(result) }

  // These come first, so that a `since` that's after tonight is never blamed on a calendar.
  schedule.check_valid_on(outage.tonight)
  if outage.since > outage.tonight { fail OutageError.not_begun }

  planned = planned_firsts(schedule, outage.since)
  actual = actual_firsts(schedule, outage, planned)
  check_possible(schedule, outage, actual)
  plan_until_level(schedule, outage, planned, actual)
}

// Plans the catch-up of jobs that have covered just the dates before those in `firsts`. One that's
// ahead of a supplier waits for it.
internal fn catch_up_from(schedule: Schedule, firsts: [Int], tonight: Day) -> Plan {
  require firsts.size == schedule.jobs.size
  claim if succeeds {
    begins_at(result, schedule, firsts, tonight) and ends_when_level(result)
  }

  claim if fails CalendarExpired(expired) { outlasts(schedule, firsts, tonight, expired) }
  claim if fails NoWorkdayLeft(_) { not placing.is_open_at_the_end(schedule) }

  planned = planned_firsts(schedule, tonight)
  plan_until_level(schedule, Outage { since: tonight, tonight }, planned, firsts)
}

// `planned` is where each job should have stood as the outage began, and `actual` is where it
// stands tonight.
fn plan_until_level(schedule: Schedule, outage: Outage, planned: [Int], actual: [Int]) -> Plan {
  proved require planned.size == actual.size == schedule.jobs.size
  proved require outage.since <= outage.tonight
  proved require every ordinary: Plan {
    if is_usual(ordinary, schedule, outage.since) { stands_at(ordinary, planned, outage.since) }
  }

  claim if succeeds { begins_at(result, schedule, actual, outage.tonight) }
  claim if succeeds { ends_when_level(result) and result.recorded.is_empty() }
  claim if fails CalendarExpired(expired) { outlasts(schedule, actual, outage.tonight, expired) }
  claim if fails NoWorkdayLeft(_) { not placing.is_open_at_the_end(schedule) }

  // This looks twice as far ahead each time, until it finds the night on which the two plans meet.
  var next = outage.tonight, step = 1
  loop {
    invariant outage.tonight <= next <= days.last_day and step >= 1
    invariant lasts_past(schedule, actual, outage.tonight, next - 1)
    decreases 2 * (days.last_day - next) + Int(step > 1)

    horizon = min(next + step - 1, days.last_day)
    (usual, resumed) = (
      Plan.resume(copy schedule, planned, Span { first: outage.since, last: horizon }),
      Plan.resume(copy schedule, actual, Span { first: outage.tonight, last: horizon }),
    ) catch e {
      // The plans may meet before a calendar ends or the workdays run out, so look less far.
      if step == 1 { fail e }
      step = 1
      continue
    }

    if meeting_night(resumed, usual) is some(last) {
      plan = Plan.resume(schedule, actual, Span { first: outage.tonight, last })
      proof stands_in(plan, resumed, usual)
      return plan
    }

    if horizon == days.last_day {
      proof stands_in(resumed, resumed, usual)
      return resumed
    }

    proof goes_on(resumed, usual, actual)
    next = horizon + 1
    step *= 2
  }
}

// A catch-up and the ordinary plan of the nights after it list each date once, from the first that
// a job hadn't covered to the last that it would have covered with no outage. They list no others.
pub proof fn repeats_and_skips_no_date(
  schedule: Schedule,
  outage: Outage,
  plan: Plan,
  after: Plan,
  id: JobId,
  day: Day,
) {
  require catch_up(schedule, outage) returns made and identical(made, plan)
  require is_usual(after, schedule, plan.nights.last) and after.nights.first == plan.nights.last + 1
  require id < schedule.jobs.size
  claim progress.times_listed(plan.runs(), id, day) + progress.times_listed(after.runs(), id, day)
    == Int(plan.tracks[id].first <= day and after.tracks[id].has_covered(day, after.nights.last))

  progress.nothing_before(plan, outage.tonight - 1)
  progress.no_date_is_repeated_or_skipped(plan, after, id, day)
}

// An ordinary plan of the schedule, which lasts until this night or longer.
pub spec fn is_usual(plan: Plan, schedule: Schedule, night: Int) -> Bool {
  plan.is_ordinary() and identical(plan.schedule, schedule) and night <= plan.nights.last
}

// It's over on the first night that leaves each job just where any ordinary plan has it.
pub spec fn ends_when_level(plan: Plan) -> Bool {
  every ordinary: Plan {
    if is_usual(ordinary, plan.schedule, plan.nights.last) {
      (plan.nights.last == days.last_day or progress.agree(plan, ordinary, plan.nights.last))
        and every night in plan.nights.first..plan.nights.last {
          not progress.agree(plan, ordinary, night)
        }
    }
  }
}

// Each job's track begins at its date in `firsts`, and nothing is put on a night that has passed.
pub spec fn begins_at(plan: Plan, schedule: Schedule, firsts: [Int], tonight: Int) -> Bool {
  identical(plan.schedule, schedule)
    and plan.nights.first == tonight
    and firsts.size == plan.tracks.size
    and every id, track in plan.tracks {
      track.first == firsts[id] and every run in track.runs { tonight <= run.night }
    }
}

// A catch-up that begins tonight from `firsts` wouldn't be over by the earliest last date.
pub spec fn outlasts(
  schedule: Schedule,
  firsts: [Int],
  tonight: Int,
  expired: CalendarExpired,
) -> Bool {
  schedule.expires_as(expired)
    and expired.last_date < days.last_day
    and lasts_past(schedule, firsts, tonight, expired.last_date)
}

// The plan begins tonight, with each job at its date in `firsts`.
spec fn resumes(plan: Plan, schedule: Schedule, firsts: [Int], tonight: Int) -> Bool {
  identical(plan.schedule, schedule)
    and plan.nights.first == tonight
    and stands_at(plan, firsts, tonight)
}

// The plan's last night leaves some job where no ordinary plan has it.
spec fn is_off_plan(plan: Plan) -> Bool {
  every ordinary: Plan {
    if is_usual(ordinary, plan.schedule, plan.nights.last) {
      not progress.agree(plan, ordinary, plan.nights.last)
    }
  }
}

// A catch-up that begins tonight from `firsts` isn't over on any night up to this one.
spec fn lasts_past(schedule: Schedule, firsts: [Int], tonight: Int, night: Int) -> Bool {
  every plan: Plan {
    if resumes(plan, schedule, firsts, tonight) and plan.nights.last <= night { is_off_plan(plan) }
  }
}

// Each job has covered just the dates before its one in `firsts` when this night begins.
spec fn stands_at(plan: Plan, firsts: [Int], night: Int) -> Bool {
  firsts.size == plan.tracks.size and every id, track in plan.tracks {
    every day: Int { track.has_covered(day, night - 1) == (day < firsts[id]) }
  }
}

// Returns each job's first uncovered date, if every night before this one went as planned.
fn planned_firsts(schedule: Schedule, night: Day) -> List<Int> {
  claim (fails CalendarExpired(_)) == not schedule.is_valid_on(night)
  claim if fails NoWorkdayLeft(_) { not placing.is_open_at_the_end(schedule) }
  claim if succeeds { result.size == schedule.jobs.size }
  claim if succeeds {
    every ordinary: Plan {
      if is_usual(ordinary, schedule, night) { stands_at(ordinary, result, night) }
    }
  }

  plan = Plan(schedule, Span { first: night, last: night })
  prove every ordinary: Plan {
    if is_usual(ordinary, schedule, night) { progress.agree(plan, ordinary, night - 1) }
  } by {
    progress.ordinary_plans_agree(plan, ordinary, night - 1)
  }

  plan.tracks.map(track => track.end_before(night))
}

fn actual_firsts(schedule: Schedule, outage: Outage, planned: [Int]) -> List<Int> {
  List.filled_by(planned.size, id => first_uncovered(outage, schedule.jobs[id].name, planned[id]))
}

fn first_uncovered(outage: Outage, job: Str, planned: Int) -> Int {
  last = outage.done.get(job) else return planned
  last + 1
}

// The outage has begun, `done` has real jobs and dates, and no job has got further than a supplier.
pub spec fn is_possible(schedule: Schedule, outage: Outage, firsts: [Int]) -> Bool {
  outage.since <= outage.tonight
    and (every name, last in outage.done {
      schedule.jobs.any(job => job.name == name) and schedule.start - 1 <= last <= outage.tonight
    })
    and firsts.size == schedule.jobs.size
    and every id, suppliers in schedule.suppliers {
      every supplier in suppliers { firsts[id] <= firsts[supplier] }
    }
}

// Refuses what can't have happened, since a mistyped date would otherwise skip or repeat work.
fn check_possible(schedule: Schedule, outage: Outage, firsts: [Int]) {
  require firsts.size == schedule.jobs.size and outage.since <= outage.tonight
  claim succeeds == is_possible(schedule, outage, firsts)

  for name, last in outage.done {
    if schedule.find(name) is none { fail OutageError.unknown_job(name) }
    if last < schedule.start - 1 { fail OutageError.done_before_start(name) }
    if last > outage.tonight { fail OutageError.done_in_future(name) }
  }

  for id, job in schedule.jobs {
    if schedule.suppliers[id].first_where(other => firsts[other] < firsts[id]) is some(behind) {
      fail OutageError.ahead_of_supplier(job.name, schedule.jobs[behind].name, firsts[behind])
    }
  }
}

// Returns the first of `a`'s nights after which both plans have each job at the same date.
fn meeting_night(a: Plan, b: Plan) -> Day? {
  proved require identical(a.schedule, b.schedule)
  claim if result is some(night) { a.nights.has(night) and progress.agree(a, b, night) }
  claim every night in a.nights.first..(result else a.nights.last + 1) {
    not progress.agree(a, b, night)
  }

  for night in a.nights.first..a.nights.last + 1 {
    if are_level(a, b, night) { return night }
  }

  none
}

// Whether both plans have each job at the same date when this night is over.
fn are_level(a: Plan, b: Plan, night: Day) -> Bool {
  proved require identical(a.schedule, b.schedule)
  claim result == progress.agree(a, b, night)

  for id, track in a.tracks {
    (end, other_end) = (track.end_before(night + 1), b.tracks[id].end_before(night + 1))
    if end != other_end {
      spec day = min(end, other_end)
      prove track.has_covered(day, night) != b.tracks[id].has_covered(day, night)
      return false
    }
  }

  true
}

// The search compares `resumed` with `usual`, but the caller gets `plan` and goes on with an
// ordinary one. That makes no difference.
proof fn stands_in(plan: Plan, resumed: Plan, usual: Plan) {
  require identical(plan.schedule, resumed.schedule) and identical(plan.schedule, usual.schedule)
  require usual.nights.first <= plan.nights.first == resumed.nights.first
  require plan.nights.last <= min(resumed.nights.last, usual.nights.last)
  require progress.agree(plan, resumed, plan.nights.first - 1)
  require every ordinary: Plan {
    if is_usual(ordinary, plan.schedule, usual.nights.first) {
      progress.agree(usual, ordinary, usual.nights.first - 1)
    }
  }

  claim every ordinary: Plan {
    if is_usual(ordinary, plan.schedule, plan.nights.last) {
      every night in plan.nights.first..plan.nights.last + 1 {
        progress.agree(plan, ordinary, night) == progress.agree(resumed, usual, night)
      }
    }
  } by {
    prove every night in plan.nights.first..plan.nights.last + 1 {
      progress.agree(plan, ordinary, night) == progress.agree(resumed, usual, night)
    } by {
      progress.go_on_agreeing(plan, resumed, plan.nights.first, night)
      progress.go_on_agreeing(usual, ordinary, usual.nights.first, night)
    }
  }
}

// If the search's two plans haven't met, nor would any others that begin as they do.
proof fn goes_on(resumed: Plan, usual: Plan, firsts: [Int]) {
  require identical(resumed.schedule, usual.schedule)
  require usual.nights.first <= resumed.nights.first and usual.nights.last == resumed.nights.last
  require stands_at(resumed, firsts, resumed.nights.first)
  require every ordinary: Plan {
    if is_usual(ordinary, usual.schedule, usual.nights.first) {
      progress.agree(usual, ordinary, usual.nights.first - 1)
    }
  }

  require every night in resumed.nights.first..resumed.nights.last + 1 {
    not progress.agree(resumed, usual, night)
  }

  claim lasts_past(resumed.schedule, firsts, resumed.nights.first, resumed.nights.last)

  prove every plan: Plan {
    if resumes(plan, resumed.schedule, firsts, resumed.nights.first)
        and plan.nights.last <= resumed.nights.last {
      is_off_plan(plan)
    }
  } by {
    stands_in(plan, resumed, usual)
  }
}
