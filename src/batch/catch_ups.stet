// Searches for a catch-up's last night, which is the first that leaves every job level with the
// ordinary plan. Both an outage and a record are caught up this way.
part catch_up_proofs

import ./days { Day, Span }
import ./placing
import ./plans { NoWorkdayLeft, Plan }
import ./progress
import ./schedules { CalendarExpired, Schedule }

// An ordinary plan of the schedule, which lasts until this night or longer.
pub spec fn is_usual(plan: Plan, schedule: Schedule, night: Int) -> Bool {
  plan.is_ordinary() and identical(plan.schedule, schedule) and night <= plan.nights.last
}

// Each job has covered just the dates before its one in `firsts` when this night begins.
pub spec fn stands_at(plan: Plan, firsts: [Int], night: Int) -> Bool {
  firsts.size == plan.tracks.size and every id, track in plan.tracks {
    every day: Int { track.has_covered(day, night - 1) == (day < firsts[id]) }
  }
}

// The plan begins tonight, with each job at its date in `firsts`.
spec fn resumes(plan: Plan, schedule: Schedule, firsts: [Int], tonight: Int) -> Bool {
  identical(plan.schedule, schedule)
    and plan.nights.first == tonight
    and stands_at(plan, firsts, tonight)
}

// Each job's track begins at its date in `firsts`, and nothing is put on a night that has passed.
pub spec fn begins_at(plan: Plan, schedule: Schedule, firsts: [Int], tonight: Int) -> Bool {
  identical(plan.schedule, schedule)
    and plan.nights.first == tonight
    and firsts.size == plan.tracks.size
    and every id, track in plan.tracks {
      track.first == firsts[id] and every run in track.runs { tonight <= run.night }
    }
}

// It's over on the first night that leaves each job just where any ordinary plan has it.
pub spec fn ends_when_level(plan: Plan) -> Bool {
  every ordinary: Plan {
    if is_usual(ordinary, plan.schedule, plan.nights.last) {
      (plan.nights.last == days.last_day or progress.agree(plan, ordinary, plan.nights.last))
        and every night in plan.nights.first..plan.nights.last {
          not progress.agree(plan, ordinary, night)
        }
    }
  }
}

// The plan's last night leaves some job where no ordinary plan has it.
spec fn is_off_plan(plan: Plan) -> Bool {
  every ordinary: Plan {
    if is_usual(ordinary, plan.schedule, plan.nights.last) {
      not progress.agree(plan, ordinary, plan.nights.last)
    }
  }
}

// A catch-up that begins tonight from `firsts` isn't over on any night up to this one.
pub spec fn lasts_past(schedule: Schedule, firsts: [Int], tonight: Int, night: Int) -> Bool {
  every plan: Plan {
    if resumes(plan, schedule, firsts, tonight) and plan.nights.last <= night { is_off_plan(plan) }
  }
}

// A catch-up that begins tonight from `firsts` wouldn't be over by the earliest last date.
pub spec fn outlasts(
  schedule: Schedule,
  firsts: [Int],
  tonight: Int,
  expired: CalendarExpired,
) -> Bool {
  schedule.expires_as(expired)
    and expired.last_date < days.last_day
    and lasts_past(schedule, firsts, tonight, expired.last_date)
}

// Returns each job's first uncovered date, if every night before this one went as planned.
pub fn planned_firsts(schedule: Schedule, night: Day) -> List<Int> {
  claim (fails CalendarExpired(_)) == not schedule.is_valid_on(night)
  claim if fails NoWorkdayLeft(_) { not placing.is_open_at_the_end(schedule) }
  claim if succeeds { result.size == schedule.jobs.size }
  claim if succeeds {
    every ordinary: Plan {
      if is_usual(ordinary, schedule, night) { stands_at(ordinary, result, night) }
    }
  }

  plan = Plan(schedule, Span { first: night, last: night })
  prove every ordinary: Plan {
    if is_usual(ordinary, schedule, night) { progress.agree(plan, ordinary, night - 1) }
  } by {
    progress.ordinary_plans_agree(plan, ordinary, night - 1)
  }

  plan.tracks.map(track => track.end_before(night))
}

// Plans the catch-up of jobs that have covered just the dates before those in `firsts`. One that's
// ahead of a supplier waits for it.
pub fn catch_up_from(schedule: Schedule, firsts: [Int], tonight: Day) -> Plan {
  require firsts.size == schedule.jobs.size
  claim if succeeds {
    begins_at(result, schedule, firsts, tonight) and ends_when_level(result)
  }

  claim if fails CalendarExpired(expired) { outlasts(schedule, firsts, tonight, expired) }
  claim if fails NoWorkdayLeft(_) { not placing.is_open_at_the_end(schedule) }

  planned = planned_firsts(schedule, tonight)
  plan_until_level(schedule, tonight, tonight, planned, firsts)
}

// `planned` is where each job should have stood as the night `since` began, and `actual` is where
// it stands tonight.
pub fn plan_until_level(
  schedule: Schedule,
  since: Day,
  tonight: Day,
  planned: [Int],
  actual: [Int],
) -> Plan {
  proved require planned.size == actual.size == schedule.jobs.size
  proved require since <= tonight
  proved require every ordinary: Plan {
    if is_usual(ordinary, schedule, since) { stands_at(ordinary, planned, since) }
  }

  claim if succeeds { begins_at(result, schedule, actual, tonight) }
  claim if succeeds { ends_when_level(result) and result.recorded.is_empty() }
  claim if fails CalendarExpired(expired) { outlasts(schedule, actual, tonight, expired) }
  claim if fails NoWorkdayLeft(_) { not placing.is_open_at_the_end(schedule) }

  // This looks twice as far ahead each time, until it finds the night on which the two plans meet.
  var next = tonight, step = 1
  loop {
    invariant tonight <= next <= days.last_day and step >= 1
    invariant lasts_past(schedule, actual, tonight, next - 1)
    decreases 2 * (days.last_day - next) + Int(step > 1)

    horizon = min(next + step - 1, days.last_day)
    (usual, resumed) = (
      Plan.resume(copy schedule, planned, Span { first: since, last: horizon }),
      Plan.resume(copy schedule, actual, Span { first: tonight, last: horizon }),
    ) catch e {
      // The plans may meet before a calendar ends or the workdays run out, so look less far.
      if step == 1 { fail e }
      step = 1
      continue
    }

    if meeting_night(resumed, usual) is some(last) {
      plan = Plan.resume(schedule, actual, Span { first: tonight, last })
      proof stands_in(plan, resumed, usual)
      return plan
    }

    if horizon == days.last_day {
      proof stands_in(resumed, resumed, usual)
      return resumed
    }

    proof goes_on(resumed, usual, actual)
    next = horizon + 1
    step *= 2
  }
}

// Returns the first of `a`'s nights after which both plans have each job at the same date.
fn meeting_night(a: Plan, b: Plan) -> Day? {
  proved require identical(a.schedule, b.schedule)
  claim if result is some(night) { a.nights.has(night) and progress.agree(a, b, night) }
  claim every night in a.nights.first..(result else a.nights.last + 1) {
    not progress.agree(a, b, night)
  }

  for night in a.nights.first..a.nights.last + 1 {
    if are_level(a, b, night) { return night }
  }

  none
}

// Whether both plans have each job at the same date when this night is over.
fn are_level(a: Plan, b: Plan, night: Day) -> Bool {
  proved require identical(a.schedule, b.schedule)
  claim result == progress.agree(a, b, night)

  for id, track in a.tracks {
    (end, other_end) = (track.end_before(night + 1), b.tracks[id].end_before(night + 1))
    if end != other_end {
      spec day = min(end, other_end)
      prove track.has_covered(day, night) != b.tracks[id].has_covered(day, night)
      return false
    }
  }

  true
}
