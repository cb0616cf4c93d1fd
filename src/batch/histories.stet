// What one job has really done.
pub module

import ./days { Day, Span }
import ./tracks { Run }

// The runs that covered the dates in `first..end`. Earlier dates were covered before the record
// began. Unlike a track's, its nights may be in any order, since old runs aren't judged again. A
// record doesn't say when a run was due, so each one's `due` is its night.
pub type History { pub readonly first: Int, pub readonly end: Int, pub readonly runs: List<Run> }
  claim @first <= @end
  // Every date is covered exactly once.
  claim every day in @first..@end { @runs.count(run => run.dates.has(day)) == 1 }
  claim every run in @runs { @first <= run.dates.first and run.dates.last < @end }
  claim every k, later in @runs {
    every i in 0..k { @runs[i].dates.last < later.dates.first }
  }

internal fn History.new(first: Int) -> History { History { first, end: first, runs: [] } }

internal fn History.push(edit self, run: Run) {
  proved require run.dates.first == @end

  @runs.push(run)
  @end = run.dates.last + 1
}

// Removes the last run, so that its dates are uncovered again.
internal fn History.pop(edit self) {
  run = @runs.pop() else panic("only a recorded run is taken back")
  @end = run.dates.first
}

// Returns the runs that cover any of these dates.
pub fn History.covering(self, dates: Span) -> [Run] {
  claim every run in result { @runs.has(run) and run.dates.overlaps(dates) }
  claim every run in @runs {
    if run.dates.overlaps(dates) { result.has(run) }
  }

  tracks.overlapping(@runs, dates)
}

// The date was covered before the record began, or by a run on this night or an earlier one.
pub spec fn History.has_covered(self, day: Int, night: Int) -> Bool {
  day < @end and every run in @runs {
    if run.dates.has(day) { run.night <= night }
  }
}

// Whether it shows all of these dates as covered when this night is over.
pub fn History.shows_covered(self, dates: Span, night: Day) -> Bool {
  claim result == every day in dates.first..dates.last + 1 { @has_covered(day, night) }

  dates.last < @end and @covering(dates).all(run => run.night <= night)
}
