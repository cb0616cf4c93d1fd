// The record of the runs that have finished. This file has its types, and what its parts share.
pub module

part records/restoring, records/renames, records/finishing, records/taking_back

import ./days { Day, Span, date_of }
import ./histories { History }
import ./plans { NoWorkdayLeft, Plan }
import ./schedules { CalendarExpired, JobId, Schedule }
import ./tracks { Run }

pub data FinishedRun { night: Day, job: Text, dates: Span }

fn FinishedRun.label(self) -> Text { "{@job} {@dates} on {date_of(@night)}" }

fn FinishedRun.of_job(self, id: JobId) -> Run {
  Run { job: id, dates: @dates, due: @night, night: @night }
}

// What a caller stores. Entries name their jobs, so they outlast edits to the schedule.
pub type Entry =
  | covered(job: Text, last: Day)  // How far a job had got before the record began.
  | finished(FinishedRun)

internal fn Entry.job(self) -> Str {
  match self {
    :covered(job, _) => job
    :finished(run) => run.job
  }
}

// Returns the entries that begin a record, as if every night before `since` went as planned.
pub fn begin(schedule: Schedule, since: Day) -> List<Entry> fails CalendarExpired | NoWorkdayLeft {
  // `since` itself isn't planned, as it may be after a calendar's last date.
  night = Day.of(since - 1) else since
  plan = Plan(schedule, Span { first: night, last: night })

  var entries = List<Entry>()
  for id, track in plan.tracks {
    // The eve of the year 0 isn't a date, but a job with no entry has covered nothing too.
    last = Day.of(track.end_before(since) - 1) else continue
    entries.push(:covered(schedule.jobs[id].name, last))
  }

  entries
}

// What the entries say of a schedule's jobs, as of `tonight`. There's a history for each job.
pub type Record {
  pub readonly schedule: Schedule,
  pub readonly tonight: Day,
  pub readonly histories: List<History>,
  ids: Map<Text, JobId>,  // `schedule.find` is too slow to call for every entry.
  // A history can't tell `covered` to the eve of the start from no entry at all. But that entry
  // rules out both a second `covered` and a rename.
  has_covered_entry: List<Bool>,
  first_removed_job: Text? = none,  // The first that has an entry, but isn't in the schedule.
} where histories.size == schedule.jobs.size
  claim @has_covered_entry.size == @histories.size
  claim every history in @histories { @schedule.start <= history.first }
  // Nothing in it goes past tonight.
  claim every history in @histories { history.end <= max(@schedule.start, @tonight + 1) }
  claim every id, history in @histories {
    every run in history.runs { run.job == id and run.night <= @tonight }
  }
  claim every name, id in @ids { id < @schedule.jobs.size and @schedule.jobs[id].name == name }
  claim every job in @schedule.jobs { @ids.has(job.name) }

// Returns a record in which no job has covered anything.
pub fn Record.new(take schedule: Schedule, tonight: Day) -> Record {
  claim identical(result.schedule, old schedule) and result.tonight == tonight
  claim every history in result.histories { history.end == result.schedule.start }

  var ids = Map<Text, JobId>()
  for id, job in schedule.jobs { ids[job.name] = id }

  Record {
    histories: List.filled(schedule.jobs.size, History(schedule.start)),
    has_covered_entry: List.filled(schedule.jobs.size, false),
    schedule,
    tonight,
    ids,
  }
}

internal fn Record.has_entry(self, id: JobId) -> Bool {
  @has_covered_entry[id] or not @histories[id].runs.is_empty()
}

internal fn Record.as_finished(self, run: Run) -> FinishedRun {
  FinishedRun { night: run.night, job: @schedule.jobs[run.job].name, dates: run.dates }
}

// Why an entry or a run is refused.
pub type RecordError =
  // From `restore` and `finish`, for an entry that doesn't go on from where its job has got to, or
  // that goes past tonight.
  | before_start(job: Text)
  | repeats(job: Text, date: Day)
  | skips(job: Text, date: Day)
  | after_tonight(Day)
  // From `restore` alone.
  | covered_too_late(job: Text)
  // From `finish` and `take_back`.
  | unknown_job(Text)
  // From `finish` alone, for a run that breaks a rule of its job.
  | before_previous_run(job: Text, night: Day)
  | closed(job: Text, night: Day)
  | after_its_night(date: Day, night: Day)
  | ahead_of_suppliers(run: FinishedRun, suppliers: List<Text>)
  | crosses_month_end(job: Text, dates: Span)
  // From `take_back`. `record_files.mark_taken_back` gives `not_recorded` too.
  | not_recorded(FinishedRun)
  | before_record(job: Text, date: Day)
  | not_exact(recorded: FinishedRun)
  | not_last(last: FinishedRun)
  | has_supplied(run: FinishedRun, jobs: List<Text>)

pub RecordError is Shown {
  fn text(self) -> Text {
    match self {
      :before_start(job) => "{job} can't go on from a date before the schedule's start"
      :repeats(job, date) => "{job} would repeat {date_of(date)}, which it has already covered"
      :skips(job, date) => "{job} would skip {date_of(date)}, its first uncovered date"
      :covered_too_late(job) => "`covered` can only be the first line for {job}"
      :after_tonight(date) => "{date_of(date)} is after tonight"
      :unknown_job(job) => "there's no job named {job}"
      :before_previous_run(job, night) =>
        "{job} can't have run before its previous run, on {date_of(night)}"
      :closed(job, night) => "{job} follows a calendar that's closed on {date_of(night)}"
      :after_its_night(date, night) =>
        "a run on {date_of(night)} can't have covered {date_of(date)}, which is after its night"
      :ahead_of_suppliers(run, suppliers) =>
        "the record doesn't show {suppliers.join(" or ")} covering {run.dates} "
          + "by the night of {date_of(run.night)}, as {run.job} needs"
      :crosses_month_end(job, dates) => "{job} respects month ends, but {dates} crosses one"
      :not_recorded(run) => "{run.label()} isn't recorded, or has been taken back already"
      :before_record(job, date) =>
        "{job} covered {date_of(date)} before the record began, so there's no run to take back"
      :not_exact(recorded) =>
        "a run is taken back by its exact night and dates, and the record has {recorded.label()}"
      :not_last(last) => "only a job's last run can be taken back, and that's {last.label()}"
      :has_supplied(run, jobs) => "{run.label()} has supplied {jobs.join(" and ")}, "
        + "whose runs of those dates have to be taken back first"
    }
  }
}

// Refuses a run that doesn't begin on its job's first uncovered date, or that goes past tonight.
fn Record.check_is_next(self, id: JobId, run: FinishedRun) {
  end = @histories[id].end
  if run.dates.first < @schedule.start { fail RecordError.before_start(run.job) }
  if run.dates.first < end { fail RecordError.repeats(run.job, run.dates.first) }
  if run.dates.first > end { fail RecordError.skips(run.job, end) }

  latest = max(run.night, run.dates.last)
  if latest > @tonight { fail RecordError.after_tonight(latest) }
}

fn Record.push(edit self, id: JobId, run: FinishedRun) {
  proved require id < @histories.size and run.dates.first == @histories[id].end
  proved require max(run.night, run.dates.last) <= @tonight

  @histories[id].push(run.of_job(id))
}
