// Runs, and the track that holds one job's runs with no gap and no overlap.
pub module

import ./days { Day, Span }
import ./schedules { JobId }

// `due` is when the job's rule asks for the run, and `night` is when it goes.
pub data Run { job: JobId, dates: Span, due: Day, night: Day }

// The runs that cover the dates in `first..end`.
pub type Track { pub readonly first: Int, pub readonly end: Int, pub readonly runs: List<Run> }
  claim @first <= @end
  // Every date is covered exactly once.
  claim every day in @first..@end { @runs.count(run => run.dates.has(day)) == 1 }
  claim every run in @runs { @first <= run.dates.first and run.dates.last < @end }
  // Earlier dates never go on a later night.
  claim every k, later in @runs {
    every i in 0..k {
      @runs[i].dates.last < later.dates.first and @runs[i].night <= later.night
    }
  }

pub fn Track.new(first: Int) -> Track { Track { first, end: first, runs: [] } }

pub fn Track.push(edit self, run: Run) {
  proved require run.dates.first == @end
  proved require if @runs.last() is some(previous) { previous.night <= run.night }

  @runs.push(run)
  @end = run.dates.last + 1
}

// When this night is over, the track has covered every date up to `day`.
pub spec fn Track.has_covered(self, day: Int, night: Int) -> Bool {
  day < @end and every run in @runs {
    if run.dates.first <= day { run.night <= night }
  }
}

// Each of the track's dates has a run.
pub proof fn has_run(track: Track, day: Int) {
  require track.first <= day < track.end
  claim any run in track.runs { run.dates.has(day) }
}

// Returns the runs that cover any of these dates.
pub fn Track.covering(self, dates: Span) -> [Run] {
  claim every run in result { @runs.has(run) and run.dates.overlaps(dates) }
  claim every run in @runs {
    if run.dates.overlaps(dates) { result.has(run) }
  }

  overlapping(@runs, dates)
}

internal fn overlapping(runs: [Run], dates: Span) -> [Run] {
  proved require every k, later in runs {
    every i in 0..k { runs[i].dates.last < later.dates.first }
  }

  from = runs.partition_point(run => run.dates.last < dates.first)
  to = runs.partition_point(run => run.dates.first <= dates.last)
  runs[from..to]
}

// Returns the first night, from `earliest` on, by which the track has covered its dates up to
// `day`.
pub fn Track.ready_night(self, day: Day, earliest: Day) -> Day {
  proved require day < @end
  claim earliest <= result
  claim every run in @runs {
    if run.dates.first <= day { run.night <= result }
  }

  claim result == earliest or not @has_covered(day, result - 1)

  begun = @runs.partition_point(run => run.dates.first <= day)
  if begun == 0 { earliest } else { max(earliest, @runs[begun - 1].night) }
}

// Returns the first date that the runs before this night leave uncovered.
pub fn Track.end_before(self, night: Int) -> Int {
  claim @first <= result <= @end
  claim every run in @runs {
    if run.night < night { run.dates.last < result } else { result <= run.dates.first }
  }

  claim every day: Int { @has_covered(day, night - 1) == (day < result) }

  made = @runs.partition_point(run => run.night < night)
  if made == 0 { @first } else { @runs[made - 1].dates.last + 1 }
}
