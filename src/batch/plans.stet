// A plan says which runs go on some nights, in what order, and what each waits for.
pub module

import ./days { Span }
import ./histories { History }
import ./placing
import ./schedules { CalendarExpired, Schedule }
import ./tracks { Run, Track }

pub type NoWorkdayLeft = placing.NoWorkdayLeft

// There's a track for each job. It may reach outside `nights`, since runs wait for earlier ones.
pub type Plan {
  pub readonly schedule: Schedule,
  pub readonly nights: Span,
  pub readonly tracks: List<Track>,
  // What each job did before its track begins. It's empty unless the plan comes from a record.
  pub readonly recorded: List<History> = [],
} where tracks.size == schedule.jobs.size
  claim every id in 0..@tracks.size { placing.is_sound(@schedule, @tracks, id) }
  claim every id, track in @tracks {
    placing.is_complete(@schedule.jobs[id], track, @schedule.suppliers[id], @tracks, @nights.last)
  }
  claim @is_prompt_from(@nights.first)
  // No plan has a night after the last date of a calendar that a job follows.
  claim @schedule.is_valid_on(@nights.last)
  claim @recorded.is_empty() or lead_up_to(@recorded, @tracks, @nights.first)

// Each job's history ends where its track begins, and this night lies between their runs.
pub spec fn lead_up_to(recorded: [History], planned: [Track], night: Int) -> Bool {
  recorded.size == planned.size and every id, history in recorded {
    history.end == planned[id].first
      and (every run in history.runs { run.job == id and run.night <= night })
      and every run in planned[id].runs { night <= run.night }
  }
}

// From this night on, no run is held longer than its suppliers and its calendar make it.
pub spec fn Plan.is_prompt_from(self, night: Int) -> Bool {
  every id, track in @tracks {
    placing.is_prompt(@schedule.jobs[id], track, @schedule.suppliers[id], @tracks, night)
  }
}

// Each job begins at the schedule's start, and no outage has held a run.
pub spec fn Plan.is_ordinary(self) -> Bool {
  @is_prompt_from(@schedule.start) and every track in @tracks { track.first == @schedule.start }
}

// Plans these nights, given that all those before them went as planned.
pub fn Plan.new(take schedule: Schedule, nights: Span) -> Plan
    fails CalendarExpired | NoWorkdayLeft {
  claim (fails CalendarExpired(_)) == not (old schedule).is_valid_on(nights.last)
  claim if fails CalendarExpired(expired) { (old schedule).expires_as(expired) }
  claim if fails NoWorkdayLeft(_) { not placing.is_open_at_the_end(old schedule) }
  claim if succeeds {
    identical(result.schedule, old schedule) and result.nights == nights
  }

  claim if succeeds { result.is_ordinary() and result.recorded.is_empty() }

  schedule.check_valid_on(nights.last)
  firsts = List.filled(schedule.jobs.size, Int(schedule.start))
  history = Span { first: min(schedule.start, nights.first), last: nights.last }
  Plan { tracks: placing.place_all(schedule, firsts, history), schedule, nights }
}

// Plans these nights, given that each job has covered just the dates before its one in `firsts`.
internal fn Plan.resume(take schedule: Schedule, firsts: [Int], nights: Span) -> Plan {
  require firsts.size == schedule.jobs.size
  claim (fails CalendarExpired(_)) == not (old schedule).is_valid_on(nights.last)
  claim if fails CalendarExpired(expired) { (old schedule).expires_as(expired) }
  claim if fails NoWorkdayLeft(_) { not placing.is_open_at_the_end(old schedule) }
  claim if succeeds {
    identical(result.schedule, old schedule) and result.nights == nights
  }

  claim if succeeds {
    every id, track in result.tracks { track.first == firsts[id] }
  }

  claim if succeeds { result.recorded.is_empty() }

  // No run that's still to be made is put on a night that has passed.
  claim if succeeds {
    every track in result.tracks {
      every run in track.runs { nights.first <= run.night }
    }
  }

  schedule.check_valid_on(nights.last)
  Plan { tracks: placing.place_all(schedule, firsts, nights), schedule, nights }
}

// Lets the plan's runs wait for those that have been made already.
internal fn Plan.link_to(edit self, take recorded: List<History>) {
  proved require lead_up_to(recorded, @tracks, @nights.first)

  @recorded = recorded
}

pub spec fn Plan.has(self, run: Run) -> Bool {
  run.job < @tracks.size and @tracks[run.job].runs.has(run)
}

pub spec fn Plan.has_recorded(self, run: Run) -> Bool {
  run.job < @recorded.size and @recorded[run.job].runs.has(run)
}

// `run` needs a date that `other` produces.
pub spec fn Plan.needs(self, run: Run, other: Run) -> Bool {
  run.job < @tracks.size
    and @schedule.suppliers[run.job].has(other.job)
    and other.dates.overlaps(run.dates)
}

// Lists the runs of the plan's nights, in an order in which they can go one after another.
pub fn Plan.runs(self) -> List<Run> {
  // It has the runs of those nights, and no others.
  claim every run in result { @has(run) and @nights.has(run.night) }
  claim every track in @tracks {
    every run in track.runs {
      if @nights.has(run.night) { result.has(run) }
    }
  }

  claim every k, later in result {
    every i in 0..k {
      result[i].night <= later.night
        // No run is listed before one that supplies its dates.
        and not @needs(result[i], later)
        // A job's dates are listed in order, and none twice.
        and (result[i].job != later.job or result[i].dates.last < later.dates.first)
    }
  }

  var runs = List<Run>()
  for id, track in @tracks {
    invariant every run in runs { run.job < id and @has(run) and @nights.has(run.night) }
    invariant every k, later in runs {
      every i in 0..k {
        runs[i].job != later.job or runs[i].dates.last < later.dates.first
      }
    }

    runs.extend(track.runs.filter(run => @nights.has(run.night)))
  }

  runs.sort_by(run => (run.night, run.job, run.dates.first))

  // These split up the claim about the order, which otherwise takes a long search.
  prove every run in runs { @has(run) }
  prove every k, later in runs {
    every i in 0..k {
      runs[i].night < later.night or (runs[i].night == later.night and runs[i].job <= later.job)
    }
  }

  prove every k, later in runs {
    every i in 0..k { not @needs(runs[i], later) }
  }

  prove every k, later in runs {
    every i in 0..k {
      runs[i].job != later.job or runs[i].dates.last < later.dates.first
    }
  }

  runs
}

// Lists the runs that produce the dates of one of the plan's runs, whatever night they go on.
pub fn Plan.waits_for(self, run: Run) -> List<Run> {
  require run.job < @tracks.size
  claim every link in result { (@has(link) or @has_recorded(link)) and @needs(run, link) }
  claim if @has(run) {
    every link in result { link.night <= run.night }
  }

  // Each date comes from each supplier, unless that had covered it before its track began.
  claim if @has(run) {
    every supplier in @schedule.suppliers[run.job] {
      every day in max(run.dates.first, @tracks[supplier].first)..run.dates.last + 1 {
        any link in result { link.job == supplier and link.dates.has(day) }
      }
    }
  }

  // It's linked to every recorded run that it needs, too.
  claim every other: Run {
    if @has_recorded(other) and @needs(run, other) { result.has(other) }
  }

  var links = List<Run>()
  for supplier in @schedule.suppliers[run.job] {
    if @recorded.get(supplier) is some(history) { links.extend(history.covering(run.dates)) }
    links.extend(@tracks[supplier].covering(run.dates))
  }

  links
}

// Returns the run's job and dates, as in `premiums 2027-01-09..2027-01-11`.
pub fn Plan.label(self, run: Run) -> Text { "{@schedule.jobs[run.job].name} {run.dates}" }
