// Searches for a catch-up's last night, which is the first that leaves every job level with the
// ordinary plan. Both an outage and a record are caught up this way.
part catch_up_proofs

import ./days { Day, Span }
import ./placing
import ./plans { NoWorkdayLeft, Plan }
import ./progress
import ./schedules { CalendarExpired, Schedule }

// Where the jobs stand as a night begins: each has covered just the dates before its one in
// `firsts`.
pub data Position { night: Day, firsts: List<Int> }

// An ordinary plan of the schedule, which lasts until this night or longer.
pub spec fn is_ordinary_through(plan: Plan, schedule: Schedule, night: Int) -> Bool {
  plan.is_ordinary() and identical(plan.schedule, schedule) and night <= plan.nights.last
}

// The plan has the jobs at this position, though its own nights may begin earlier or later.
pub spec fn passes_through(plan: Plan, position: Position) -> Bool {
  position.firsts.size == plan.tracks.size and every id, track in plan.tracks {
    every day: Int {
      track.has_covered(day, position.night - 1) == (day < position.firsts[id])
    }
  }
}

// The plan passes through the position as its first night begins. Its tracks may have earlier runs.
spec fn nights_begin_at(plan: Plan, schedule: Schedule, position: Position) -> Bool {
  identical(plan.schedule, schedule)
    and plan.nights.first == position.night
    and passes_through(plan, position)
}

// The plan's nights begin at the position, and so do its tracks: they have no earlier date or run.
pub spec fn nights_and_tracks_begin_at(plan: Plan, schedule: Schedule, position: Position) -> Bool {
  identical(plan.schedule, schedule)
    and plan.nights.first == position.night
    and position.firsts.size == plan.tracks.size
    and every id, track in plan.tracks {
      track.first == position.firsts[id] and every run in track.runs { position.night <= run.night }
    }
}

// It's over on the first night that leaves each job just where any ordinary plan has it.
pub spec fn ends_when_level(plan: Plan) -> Bool {
  every ordinary: Plan {
    if is_ordinary_through(ordinary, plan.schedule, plan.nights.last) {
      (plan.nights.last == days.last_day or progress.agree(plan, ordinary, plan.nights.last))
        and every night in plan.nights.first..plan.nights.last {
          not progress.agree(plan, ordinary, night)
        }
    }
  }
}

// The plan's last night leaves some job where no ordinary plan has it.
spec fn is_off_plan(plan: Plan) -> Bool {
  every ordinary: Plan {
    if is_ordinary_through(ordinary, plan.schedule, plan.nights.last) {
      not progress.agree(plan, ordinary, plan.nights.last)
    }
  }
}

// A catch-up from this position isn't over on any night up to this one.
pub spec fn lasts_past(schedule: Schedule, from: Position, night: Int) -> Bool {
  every plan: Plan {
    if nights_begin_at(plan, schedule, from) and plan.nights.last <= night { is_off_plan(plan) }
  }
}

// A catch-up from this position wouldn't be over by the earliest last date.
pub spec fn outlasts(schedule: Schedule, from: Position, expired: CalendarExpired) -> Bool {
  schedule.expires_as(expired)
    and expired.last_date < days.last_day
    and lasts_past(schedule, from, expired.last_date)
}

// Returns where the jobs stand if every night before this one went as planned.
pub fn planned_position(schedule: Schedule, night: Day) -> Position {
  claim (fails CalendarExpired(_)) == not schedule.is_valid_on(night)
  claim if fails NoWorkdayLeft(_) { not placing.is_open_at_the_end(schedule) }
  claim if succeeds {
    result.night == night and result.firsts.size == schedule.jobs.size
  }

  claim if succeeds {
    every ordinary: Plan {
      if is_ordinary_through(ordinary, schedule, night) { passes_through(ordinary, result) }
    }
  }

  plan = Plan(schedule, Span { first: night, last: night })
  prove every ordinary: Plan {
    if is_ordinary_through(ordinary, schedule, night) { progress.agree(plan, ordinary, night - 1) }
  } by {
    progress.ordinary_plans_agree(plan, ordinary, night - 1)
  }

  Position { night, firsts: plan.tracks.map(track => track.end_before(night)) }
}

// Plans the catch-up from `actual`, which is where the jobs stand tonight. One that's ahead of a
// supplier waits for it. `planned` is where they should have stood, tonight or on an earlier night.
pub fn plan_until_level(schedule: Schedule, planned: Position, actual: Position) -> Plan {
  proved require planned.firsts.size == actual.firsts.size == schedule.jobs.size
  proved require planned.night <= actual.night
  proved require every ordinary: Plan {
    if is_ordinary_through(ordinary, schedule, planned.night) { passes_through(ordinary, planned) }
  }

  claim if succeeds { nights_and_tracks_begin_at(result, schedule, actual) }
  claim if succeeds { ends_when_level(result) and result.recorded.is_empty() }
  claim if fails CalendarExpired(expired) { outlasts(schedule, actual, expired) }
  claim if fails NoWorkdayLeft(_) { not placing.is_open_at_the_end(schedule) }

  // This looks twice as far ahead each time, until it finds the night on which the two plans meet.
  var next = actual.night, step = 1
  loop {
    invariant actual.night <= next <= days.last_day and step >= 1
    invariant lasts_past(schedule, actual, next - 1)
    decreases 2 * (days.last_day - next) + Int(step > 1)

    horizon = min(next + step - 1, days.last_day)
    (undisturbed, resumed) = (
      Plan.resume(copy schedule, planned.firsts, Span { first: planned.night, last: horizon }),
      Plan.resume(copy schedule, actual.firsts, Span { first: actual.night, last: horizon }),
    ) catch e {
      // The plans may meet before a calendar ends or the workdays run out, so look less far.
      if step == 1 { fail e }
      step = 1
      continue
    }

    if meeting_night(resumed, undisturbed) is some(last) {
      plan = Plan.resume(schedule, actual.firsts, Span { first: actual.night, last })
      proof is_level_on_the_same_nights(plan, resumed, undisturbed)
      return plan
    }

    if horizon == days.last_day {
      proof is_level_on_the_same_nights(resumed, resumed, undisturbed)
      return resumed
    }

    proof no_catch_up_is_over_yet(resumed, undisturbed, actual)
    next = horizon + 1
    step *= 2
  }
}

// Returns the first of `a`'s nights after which both plans have each job at the same date.
fn meeting_night(a: Plan, b: Plan) -> Day? {
  proved require identical(a.schedule, b.schedule)
  claim if result is some(night) { a.nights.has(night) and progress.agree(a, b, night) }
  claim every night in a.nights.first..(result else a.nights.last + 1) {
    not progress.agree(a, b, night)
  }

  for night in a.nights.first..a.nights.last + 1 {
    if are_level(a, b, night) { return night }
  }

  none
}

// Whether both plans have each job at the same date when this night is over.
fn are_level(a: Plan, b: Plan, night: Day) -> Bool {
  proved require identical(a.schedule, b.schedule)
  claim result == progress.agree(a, b, night)

  for id, track in a.tracks {
    (end, other_end) = (track.end_before(night + 1), b.tracks[id].end_before(night + 1))
    if end != other_end {
      spec day = min(end, other_end)
      prove track.has_covered(day, night) != b.tracks[id].has_covered(day, night)
      return false
    }
  }

  true
}
