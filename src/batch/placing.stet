// Gives each run its night: the first workday on which it's due and its suppliers have run.
import ./days { Day, Span }
import ./jobs { Job }
import ./schedules { JobId, Schedule }
import ./tracks { Run, Track }

pub data NoWorkdayLeft { job: Text }

pub NoWorkdayLeft is Shown {
  fn text(self) -> Text {
    "{@job} has a run to make, but no workday left before the year 10000"
  }
}

// Every job may run on Friday, December 31, 9999, so no run can be left without a workday.
pub spec fn is_open_at_the_end(schedule: Schedule) -> Bool {
  every job in schedule.jobs { job.calendar.is_open(days.last_day) }
}

// The rules that a run has to keep by itself.
pub spec fn suits(run: Run, job: Job) -> Bool {
  job.calendar.is_workday(run.night)
    and job.is_portion(run.dates, run.due)
    and run.dates.last <= run.due <= run.night
    and (not job.respects_month_ends or days.is_same_month(run.dates.first, run.dates.last))
}

// The supplier has covered all of the run's dates, and none of them on a later night.
pub spec fn is_supplied(run: Run, supplier: Track) -> Bool {
  supplier.has_covered(run.dates.last, run.night)
}

// Every run on the track of job `id` keeps the rules.
pub spec fn is_sound(schedule: Schedule, all: [Track], id: Int) -> Bool {
  every run in all[id].runs {
    run.job == id
      and suits(run, schedule.jobs[id])
      and every supplier in schedule.suppliers[id] { is_supplied(run, all[supplier]) }
  }
}

// The track lacks no run that's due by `last_night`, unless a supplier hasn't reached its dates.
pub spec fn is_complete(
  job: Job,
  track: Track,
  suppliers: [JobId],
  all: [Track],
  last_night: Int,
) -> Bool {
  every due in track.end..last_night + 1 {
    if job.asks_for(track.end, due) {
      any supplier in suppliers { all[supplier].end <= job.run_end(track.end, due) }
    }
  }
}

// Nothing stands in the way of a run whose last date is `day`.
pub spec fn is_clear(job: Job, suppliers: [JobId], all: [Track], day: Int, night: Int) -> Bool {
  job.calendar.is_open(night)
    and every supplier in suppliers { all[supplier].has_covered(day, night) }
}

// No run on the track could have gone sooner, from `first_night` on.
pub spec fn is_prompt(
  job: Job,
  track: Track,
  suppliers: [JobId],
  all: [Track],
  first_night: Int,
) -> Bool {
  every run in track.runs {
    every night in max(first_night, run.due)..run.night {
      not is_clear(job, suppliers, all, run.dates.last, night)
    }
  }
}

// Returns each job's runs, from its date in `firsts` on. None goes before the first of `nights`. It
// has each run that's due by the last of them, unless that run needs one that isn't.
pub fn place_all(schedule: Schedule, firsts: [Int], nights: Span) -> List<Track> {
  require firsts.size == schedule.jobs.size
  claim if is_open_at_the_end(schedule) { succeeds }
  claim if succeeds { result.size == firsts.size }
  claim if succeeds {
    every id, track in result { track.first == firsts[id] and is_sound(schedule, result, id) }
  }

  claim if succeeds {
    every track in result {
      every run in track.runs { nights.first <= run.night }
    }
  }

  claim if succeeds {
    every id, track in result {
      is_complete(schedule.jobs[id], track, schedule.suppliers[id], result, nights.last)
    }
  }

  claim if succeeds {
    every id, track in result {
      is_prompt(schedule.jobs[id], track, schedule.suppliers[id], result, nights.first)
    }
  }

  var placed = List<Track>()
  for id in 0..schedule.jobs.size {
    first = firsts[id]
    if first > nights.last {
      placed.push(Track(first))
      continue
    }

    placed.push(place(schedule, id, first, placed, nights))
  }

  placed
}

// Places one job's portions in order. It only stops at one whose suppliers haven't got that far.
fn place(schedule: Schedule, id: JobId, first: Day, placed: [Track], nights: Span) -> Track {
  require id == placed.size and id < schedule.jobs.size and first <= nights.last
  claim if is_open_at_the_end(schedule) { succeeds }
  claim if succeeds { result.first == first }
  claim if succeeds {
    every run in result.runs {
      run.job == id
        and nights.first <= run.night
        and suits(run, schedule.jobs[id])
        and every supplier in schedule.suppliers[id] { is_supplied(run, placed[supplier]) }
    }
  }

  claim if succeeds {
    is_complete(schedule.jobs[id], result, schedule.suppliers[id], placed, nights.last)
  }

  claim if succeeds {
    is_prompt(schedule.jobs[id], result, schedule.suppliers[id], placed, nights.first)
  }

  job = schedule.jobs[id]
  portions = job.portions(Span { first, last: nights.last })
  var track = Track(first), earliest = nights.first
  for i, portion in portions {
    invariant track.first == first and track.end == jobs.end_of(portions[..i], first)
    invariant is_prompt(job, track, schedule.suppliers[id], placed, nights.first)
    invariant if i == 0 {
      earliest == nights.first
    } else {
      earliest == track.runs[i - 1].night and track.runs[i - 1].due == portions[i - 1].due
    }

    prove if i > 0 { portions[i - 1].due <= portion.due }
    prove every night in max(nights.first, portion.due)..earliest {
      not is_clear(job, schedule.suppliers[id], placed, portion.dates.last, night)
    }

    prove every due in portion.due..nights.last + 1 {
      portion.dates.last <= job.run_end(portion.dates.first, due)
    } by {
      jobs.reach_grows(job.cutoff, portion.due, due)
    }

    ready = ready_night(
      placed,
      schedule.suppliers[id],
      portion.dates.last,
      max(earliest, portion.due),
    ) else break
    night = job.calendar.next_workday(ready) else fail NoWorkdayLeft { job: job.name }
    track.push(Run { job: id, dates: portion.dates, due: portion.due, night })
    earliest = night
  }

  track
}

// Returns the first night from `earliest` on by which every supplier has covered `day`, or none if
// one of them doesn't reach it.
fn ready_night(placed: [Track], suppliers: [JobId], day: Day, earliest: Day) -> Day? {
  proved require every supplier in suppliers { supplier < placed.size }
  claim (result is none) == suppliers.any(supplier => placed[supplier].end <= day)
  claim if result is some(night) {
    earliest <= night and every supplier in suppliers {
      every run in placed[supplier].runs {
        if run.dates.first <= day { run.night <= night }
      }
    }
  }

  claim if result is some(night) {
    night == earliest
      or any supplier in suppliers { not placed[supplier].has_covered(day, night - 1) }
  }

  var night = earliest
  for supplier in suppliers {
    if placed[supplier].end <= day { return none }
    night = placed[supplier].ready_night(day, night)
  }

  night
}
