// Proves how far a plan has got after each night, and that plans for different nights fit together.
// Nothing here runs.
import ./days
import ./jobs
import ./placing
import ./plans { Plan }
import ./tracks { Run }

// A run that has `day` is due by this night, the job's calendar is open, and its suppliers have
// covered that run's dates.
pub spec fn can_cover(plan: Plan, id: Int, day: Int, night: Int) -> Bool {
  job = plan.schedule.jobs[id]
  any due in day..night + 1 {
    job.asks_for(day, due)
      and placing.is_clear(
        job,
        plan.schedule.suppliers[id],
        plan.tracks,
        job.run_end(day, due),
        night,
      )
  }
}

// No date is left behind: when a night is over, each job has covered every date that it could.
pub proof fn covers_all_it_can(plan: Plan, id: Size, day: Int, night: Int) {
  require id < plan.tracks.size and plan.is_prompt_from(night) and night <= plan.nights.last
  require can_cover(plan, id, day, night)
  require plan.tracks[id].has_covered(day - 1, night)
  claim plan.tracks[id].has_covered(day, night)

  job = plan.schedule.jobs[id]
  track = plan.tracks[id]
  if track.first <= day < track.end {
    if track.runs.first_where(run => run.dates.has(day)) is some(run) and run.night > night {
      // That run would be due by now and need no more dates, so it would have been held too long.
      prove every due in day..night + 1 {
        if job.asks_for(day, due) { run.due <= due and run.dates.last <= job.run_end(day, due) }
      } by {
        jobs.reach_grows(job.cutoff, run.due, due)
      }
    }
  }
}

// A date is only covered on a night on which it can be.
pub proof fn covers_only_what_it_can(plan: Plan, id: Size, day: Int, night: Int) {
  require id < plan.tracks.size
  require plan.tracks[id].has_covered(day, night)
    and not plan.tracks[id].has_covered(day, night - 1)
  claim can_cover(plan, id, day, night)

  job = plan.schedule.jobs[id]
  tracks.has_run(plan.tracks[id], day)
  if plan.tracks[id].runs.first_where(run => run.dates.has(day)) is some(run) {
    prove run.night == night
    prove placing.suits(run, job)
  }
}

// When this night is over, the first `count` jobs have covered the same dates in both plans.
spec fn agree_on(a: Plan, b: Plan, count: Int, night: Int) -> Bool {
  every id in 0..count {
    every day: Int {
      a.tracks[id].has_covered(day, night) == b.tracks[id].has_covered(day, night)
    }
  }
}

// When this night is over, each job has covered the same dates in both plans.
pub spec fn agree(a: Plan, b: Plan, night: Int) -> Bool {
  a.schedule.is_like(b.schedule) and agree_on(a, b, a.tracks.size, night)
}

// Whichever nights are asked for, and whatever the calendars' last dates are, ordinary plans cover
// each date on the same night.
pub proof fn ordinary_plans_agree(a: Plan, b: Plan, night: Int) {
  require a.is_ordinary() and b.is_ordinary() and a.schedule.is_like(b.schedule)
  require night <= min(a.nights.last, b.nights.last)
  claim agree(a, b, night)

  start = a.schedule.start
  nothing_before(a, min(night, start - 1))
  nothing_before(b, min(night, start - 1))
  if start <= night { go_on_agreeing(a, b, start, night) }
}

// Before its first run, a plan has just the dates that were covered when it began.
pub proof fn nothing_before(plan: Plan, night: Int) {
  require every track in plan.tracks {
    every run in track.runs { night < run.night }
  }

  claim every track in plan.tracks {
    every day: Int { track.has_covered(day, night) == (day < track.first) }
  }
}

// If one plan's nights follow another's and they agree where they meet, the runs that they list
// repeat no date and skip none.
pub proof fn no_date_is_repeated_or_skipped(earlier: Plan, later: Plan, id: Size, day: Int) {
  require later.nights.first == earlier.nights.last + 1
    and agree(earlier, later, earlier.nights.last)
  require id < earlier.tracks.size

  spec is_owed = not earlier.tracks[id].has_covered(day, earlier.nights.first - 1)
    and later.tracks[id].has_covered(day, later.nights.last)
  claim times_listed(earlier.runs(), id, day) + times_listed(later.runs(), id, day) == Int(is_owed)

  // Each lists the date if it's covered on one of its own nights, and those don't overlap.
  lists_once(earlier, id, day)
  lists_once(later, id, day)
}

// How many of these runs cover this date of job `id`.
pub spec fn times_listed(runs: [Run], id: Int, day: Int) -> Int {
  runs.count(run => run.job == id and run.dates.has(day))
}

// A plan lists a date once if it's covered on one of the plan's nights, and otherwise not at all.
pub proof fn lists_once(plan: Plan, id: Size, day: Int) {
  require id < plan.tracks.size

  spec track = plan.tracks[id]
  claim times_listed(plan.runs(), id, day) == Int(
    track.has_covered(day, plan.nights.last) and not track.has_covered(day, plan.nights.first - 1)
  )

  // No two listed runs share the date, and some run of the track has it.
  at_most_once(plan.runs(), id, day)
  if track.first <= day < track.end { tracks.has_run(track, day) }
}

proof fn at_most_once(runs: [Run], id: Int, day: Int) {
  require every k, later in runs {
    every i in 0..k {
      runs[i].job != later.job or runs[i].dates.last < later.dates.first
    }
  }

  claim times_listed(runs, id, day) == Int(runs.any(run => run.job == id and run.dates.has(day)))

  if runs.size > 0 { at_most_once(runs[..runs.size - 1], id, day) }
}

// Plans that agree on the eve of a night go on agreeing, for as long as they both last.
pub proof fn go_on_agreeing(a: Plan, b: Plan, from: Int, night: Int) {
  require a.is_prompt_from(from) and b.is_prompt_from(from) and agree(a, b, from - 1)
  require from - 1 <= night <= min(a.nights.last, b.nights.last)
  decreases night - from + 1
  claim agree(a, b, night)

  if from <= night {
    go_on_agreeing(a, b, from, night - 1)
    agree_tonight(a, b, a.tracks.size, night)
  }
}

// Suppliers come first, so if the jobs before one agree, it has the same inputs in both plans.
proof fn agree_tonight(a: Plan, b: Plan, count: Size, night: Int) {
  require a.is_prompt_from(night) and b.is_prompt_from(night) and agree(a, b, night - 1)
  require count <= a.tracks.size and night <= min(a.nights.last, b.nights.last)
  decreases count
  claim agree_on(a, b, count, night)

  if count > 0 {
    id = count - 1
    agree_tonight(a, b, id, night)

    // Whatever `a` has covered, so has `b`.
    prove every day: Int {
      if a.tracks[id].has_covered(day, night) { b.tracks[id].has_covered(day, night) }
    } by {
      keeps_up(a, b, id, day, night)  // The job has the same inputs in `b`.
    }

    // The same goes the other way around.
    prove every day: Int {
      if b.tracks[id].has_covered(day, night) { a.tracks[id].has_covered(day, night) }
    } by {
      keeps_up(b, a, id, day, night)
    }
  }
}

// Whatever one plan covers tonight, the other can too, and so it does.
proof fn keeps_up(a: Plan, b: Plan, id: Size, day: Int, night: Int) {
  require id < a.tracks.size and agree(a, b, night - 1) and agree_on(a, b, id, night)
  require b.is_prompt_from(night) and night <= b.nights.last
  require a.tracks[id].has_covered(day, night)
  decreases day - a.tracks[id].first + 1
  claim b.tracks[id].has_covered(day, night)

  if not a.tracks[id].has_covered(day, night - 1) {
    keeps_up(a, b, id, day - 1, night)
    covers_only_what_it_can(a, id, day, night)

    // The job has the same due nights, workdays and inputs in both plans.
    prove can_cover(b, id, day, night)
    covers_all_it_can(b, id, day, night)
  }
}
