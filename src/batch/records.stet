// The record of the runs that have finished.
pub module

import ./days { Day, Span, date_of }
import ./histories { History }
import ./plans { NoWorkdayLeft, Plan }
import ./schedules { CalendarExpired, JobId, Schedule }
import ./tracks { Run }

pub data FinishedRun { night: Day, job: Text, dates: Span }

fn FinishedRun.label(self) -> Text { "{@job} {@dates} on {date_of(@night)}" }

fn FinishedRun.of_job(self, id: JobId) -> Run {
  Run { job: id, dates: @dates, due: @night, night: @night }
}

// What a caller stores. Entries name their jobs, so they outlast edits to the schedule.
pub type Entry =
  | covered(job: Text, last: Day)  // How far a job had got before the record began.
  | finished(FinishedRun)

internal fn Entry.job(self) -> Str {
  match self {
    :covered(job, _) => job
    :finished(run) => run.job
  }
}

// Returns the entries that begin a record, as if every night before `since` went as planned.
pub fn begin(schedule: Schedule, since: Day) -> List<Entry> fails CalendarExpired | NoWorkdayLeft {
  // `since` itself isn't planned, as it may be after a calendar's last date.
  night = Day.of(since - 1) else since
  plan = Plan(schedule, Span { first: night, last: night })

  var entries = List<Entry>()
  for id, track in plan.tracks {
    // The eve of the year 0 isn't a date, but a job with no entry has covered nothing too.
    last = Day.of(track.end_before(since) - 1) else continue
    entries.push(:covered(schedule.jobs[id].name, last))
  }

  entries
}

// What the entries say of a schedule's jobs, as of `tonight`. There's a history for each job.
pub type Record {
  pub readonly schedule: Schedule,
  pub readonly tonight: Day,
  pub readonly histories: List<History>,
  ids: Map<Text, JobId>,  // `schedule.find` is too slow to call for every entry.
  has_covered_entry: List<Bool>,
  first_removed_job: Text? = none,  // The first that has an entry, but isn't in the schedule.
} where histories.size == schedule.jobs.size
  claim @has_covered_entry.size == @histories.size
  claim every history in @histories { @schedule.start <= history.first }
  // Nothing in it goes past tonight.
  claim every history in @histories { history.end <= max(@schedule.start, @tonight + 1) }
  claim every id, history in @histories {
    every run in history.runs { run.job == id and run.night <= @tonight }
  }
  claim every name, id in @ids { id < @schedule.jobs.size and @schedule.jobs[id].name == name }
  claim every job in @schedule.jobs { @ids.has(job.name) }

pub type RecordError =
  | before_start(job: Text)
  | repeats(job: Text, date: Day)
  | skips(job: Text, date: Day)
  | covered_too_late(job: Text)
  | after_tonight(Day)
  | unknown_job(Text)
  | before_previous_run(job: Text, night: Day)
  | closed(job: Text, night: Day)
  | after_its_night(date: Day, night: Day)
  | ahead_of_suppliers(run: FinishedRun, suppliers: List<Text>)
  | crosses_month_end(job: Text, dates: Span)
  | not_recorded(FinishedRun)
  | before_record(job: Text, date: Day)
  | not_exact(recorded: FinishedRun)
  | not_last(last: FinishedRun)
  | has_supplied(run: FinishedRun, jobs: List<Text>)

pub RecordError is Shown {
  fn text(self) -> Text {
    match self {
      :before_start(job) => "{job} can't go on from a date before the schedule's start"
      :repeats(job, date) => "{job} would repeat {date_of(date)}, which it has already covered"
      :skips(job, date) => "{job} would skip {date_of(date)}, its first uncovered date"
      :covered_too_late(job) => "`covered` can only be the first line for {job}"
      :after_tonight(date) => "{date_of(date)} is after tonight"
      :unknown_job(job) => "there's no job named {job}"
      :before_previous_run(job, night) =>
        "{job} can't have run before its previous run, on {date_of(night)}"
      :closed(job, night) => "{job} follows a calendar that's closed on {date_of(night)}"
      :after_its_night(date, night) =>
        "a run on {date_of(night)} can't have covered {date_of(date)}, which is after its night"
      :ahead_of_suppliers(run, suppliers) =>
        "the record doesn't show {suppliers.join(" or ")} covering {run.dates} "
          + "by the night of {date_of(run.night)}, as {run.job} needs"
      :crosses_month_end(job, dates) => "{job} respects month ends, but {dates} crosses one"
      :not_recorded(run) => "{run.label()} isn't recorded, or has been taken back already"
      :before_record(job, date) =>
        "{job} covered {date_of(date)} before the record began, so there's no run to take back"
      :not_exact(recorded) =>
        "a run is taken back by its exact night and dates, and the record has {recorded.label()}"
      :not_last(last) => "only a job's last run can be taken back, and that's {last.label()}"
      :has_supplied(run, jobs) => "{run.label()} has supplied {jobs.join(" and ")}, "
        + "whose runs of those dates have to be taken back first"
    }
  }
}

// Returns a record in which no job has covered anything.
pub fn Record.new(take schedule: Schedule, tonight: Day) -> Record {
  claim identical(result.schedule, old schedule) and result.tonight == tonight
  claim every history in result.histories { history.end == result.schedule.start }

  var ids = Map<Text, JobId>()
  for id, job in schedule.jobs { ids[job.name] = id }

  Record {
    histories: List.filled(schedule.jobs.size, History(schedule.start)),
    has_covered_entry: List.filled(schedule.jobs.size, false),
    schedule,
    tonight,
    ids,
  }
}

// Takes in the next of the stored entries. It isn't judged by its job's calendar, suppliers or
// month ends, which may have been edited since. A removed job's only matters to `check_names`.
pub fn Record.restore(edit self, entry: Entry) fails RecordError {
  claim identical(@schedule, old @schedule) and @tonight == old @tonight
  claim if fails { identical(self, old self) }

  // It keeps track of which jobs have an entry, and of the first removed job that has one.
  claim if succeeds {
    every id, job in @schedule.jobs {
      @has_entry(id) == ((old self).has_entry(id) or job.name == entry.job())
    }
  }

  claim if old @first_removed_job is none and @schedule.find(entry.job()) is none {
    @first_removed_job is some(name) and name == entry.job()
  } else {
    @first_removed_job == old @first_removed_job
  }

  id = @ids.get(entry.job()) else {
    if @first_removed_job is none { @first_removed_job = entry.job() }
    return
  }

  match entry {
    :covered(_, last) => @restore_covered(id, last)
    :finished(run) => {
      @check_is_next(id, run)
      @push(id, run)
    }
  }
}

// `old_job` has an entry but isn't in the schedule, and `new_job` is in it but has no entry.
pub data MayBeRenamed { old_job: Text, new_job: Text }

pub MayBeRenamed is Shown {
  fn text(self) -> Text {
    "the record has a line for {@old_job}, which isn't in the schedule, and none for {@new_job}. "
      + "If a job was renamed, rename its old lines. Otherwise give the new job a `covered` line"
  }
}

pub spec fn Record.has_removed_job(self) -> Bool { @first_removed_job is not none }

pub spec fn Record.looks_renamed(self) -> Bool {
  @has_removed_job() and any id in 0..@histories.size { not @has_entry(id) }
}

// Call this before you list what a record leaves to run. A renamed job would owe every date again,
// and a rename looks just like removing one job and adding another.
pub fn Record.check_names(self) fails MayBeRenamed {
  claim fails == @looks_renamed()

  old_job = @first_removed_job else return
  for id, job in @schedule.jobs {
    if not @has_entry(id) { fail MayBeRenamed { old_job, new_job: job.name } }
  }
}

internal fn Record.has_entry(self, id: JobId) -> Bool {
  @has_covered_entry[id] or not @histories[id].runs.is_empty()
}

// The run goes on from where job `id` has got to, and keeps the rules of that job.
pub spec fn Record.allows(self, id: Int, run: FinishedRun) -> Bool {
  (job, history) = (@schedule.jobs[id], @histories[id])
  run.dates.first == history.end
    and run.dates.last <= run.night <= @tonight
    and (if history.runs.last() is some(previous) { previous.night <= run.night })
    and job.calendar.is_open(run.night)
    and (not job.respects_month_ends or days.is_same_month(run.dates.first, run.dates.last))
    and every supplier in @schedule.suppliers[id] {
      every day in run.dates.first..run.dates.last + 1 {
        @histories[supplier].has_covered(day, run.night)
      }
    }
}

// Adds a run that has just finished, which needn't be due or whole. Returns true if the caller has
// to store its entry, and false if it's recorded already.
pub fn Record.finish(edit self, run: FinishedRun) -> Bool fails RecordError {
  claim identical(@schedule, old @schedule) and @tonight == old @tonight
  claim if succeeds {
    any job in @schedule.jobs { job.name == run.job }
  }

  // It accepts a retry, or a run that's allowed, and nothing else.
  claim every id, job in @schedule.jobs {
    if job.name == run.job {
      if (old @histories)[id].runs.has(run.of_job(id)) {
        succeeds and not result
      } else if (old self).allows(id, run) {
        succeeds and result
      } else {
        fails
      }
    }
  }

  // A refusal or a retry changes nothing. Otherwise the run is added, and no other is touched.
  claim if fails or not result { identical(self, old self) }
  claim if succeeds and result {
    every id, before in old @histories {
      if @schedule.jobs[id].name == run.job {
        @histories[id].runs == before.runs + [run.of_job(id)]
          and @histories[id].first == before.first
          and @histories[id].end == run.dates.last + 1
      } else {
        identical(@histories[id], before)
      }
    }
  }

  // A job that has moved on isn't ahead of any supplier.
  claim every id, history in @histories {
    if history.end != (old @histories)[id].end {
      every supplier in @schedule.suppliers[id] { history.end <= @histories[supplier].end }
    }
  }

  id = @ids.get(run.job) else fail RecordError.unknown_job(run.job)
  if @histories[id].runs.has(run.of_job(id)) { return false }

  @check_is_next(id, run)
  @check_keeps_rules(id, run)
  @push(id, run)
  true
}

// A job that needs job `id` has a run with one of this run's dates, on its night or a later one.
pub spec fn Record.has_supplied(self, id: Int, run: FinishedRun) -> Bool {
  any other, history in @histories {
    (any supplier in @schedule.suppliers[other] { supplier == id })
      and any later in history.runs { later.dates.overlaps(run.dates) and run.night <= later.night }
  }
}

// Takes back a job's last run, so that its dates are owed again. The caller has to drop its stored
// entry. Any run that it supplied has to go first, or that would come before its supplier.
pub fn Record.take_back(edit self, run: FinishedRun) fails RecordError {
  claim if succeeds {
    any job in @schedule.jobs { job.name == run.job }
  }

  // It accepts a job's last run if that has supplied no other, and nothing else.
  claim every id, job in @schedule.jobs {
    if job.name == run.job {
      succeeds
        == ((old @histories)[id].runs.last() == run.of_job(id)
          and not (old self).has_supplied(id, run))
    }
  }

  // A refusal changes nothing. Otherwise the run is removed, and nothing else is touched.
  claim if fails { identical(self, old self) }
  claim identical(self, Record { ..old self, histories: @histories })
  claim if succeeds {
    every id, before in old @histories {
      if @schedule.jobs[id].name == run.job {
        before.runs == @histories[id].runs + [run.of_job(id)]
          and @histories[id].first == before.first
          and @histories[id].end == run.dates.first
      } else {
        identical(@histories[id], before)
      }
    }
  }

  // No run that stays loses a date that a supplier had covered by its night.
  claim every id, history in @histories {
    every kept in history.runs {
      every supplier in @schedule.suppliers[id] {
        every day in kept.dates.first..kept.dates.last + 1 {
          if (old @histories)[supplier].has_covered(day, kept.night) {
            @histories[supplier].has_covered(day, kept.night)
          }
        }
      }
    }
  }

  id = @ids.get(run.job) else fail RecordError.unknown_job(run.job)
  @check_is_last(id, run)

  supplied = @jobs_supplied(id, run)
  if not supplied.is_empty() { fail RecordError.has_supplied(run, supplied) }

  @histories[id].pop()
}

fn Record.restore_covered(edit self, id: JobId, last: Day) {
  job = @schedule.jobs[id].name
  eve = @schedule.start - 1
  if @has_entry(id) { fail RecordError.covered_too_late(job) }
  if last < eve { fail RecordError.before_start(job) }
  if last > max(eve, @tonight) { fail RecordError.after_tonight(last) }

  @histories[id] = History(last + 1)
  @has_covered_entry[id] = true
}

// Refuses a run that doesn't begin on its job's first uncovered date, or that goes past tonight.
fn Record.check_is_next(self, id: JobId, run: FinishedRun) {
  end = @histories[id].end
  if run.dates.first < @schedule.start { fail RecordError.before_start(run.job) }
  if run.dates.first < end { fail RecordError.repeats(run.job, run.dates.first) }
  if run.dates.first > end { fail RecordError.skips(run.job, end) }

  latest = max(run.night, run.dates.last)
  if latest > @tonight { fail RecordError.after_tonight(latest) }
}

fn Record.check_keeps_rules(self, id: JobId, run: FinishedRun) {
  job = @schedule.jobs[id]
  if @histories[id].runs.last() is some(previous) and run.night < previous.night {
    fail RecordError.before_previous_run(run.job, previous.night)
  }

  if not job.calendar.is_workday(run.night) { fail RecordError.closed(run.job, run.night) }
  if run.dates.last > run.night { fail RecordError.after_its_night(run.dates.last, run.night) }

  behind = @suppliers_behind(id, run.dates, run.night)
  if not behind.is_empty() { fail RecordError.ahead_of_suppliers(run, behind) }

  if job.respects_month_ends and not days.is_same_month(run.dates.first, run.dates.last) {
    fail RecordError.crosses_month_end(run.job, run.dates)
  }
}

// Names the job's suppliers that the record doesn't show covering all these dates by this night.
internal fn Record.suppliers_behind(self, id: JobId, dates: Span, night: Day) -> List<Text> {
  require id < @histories.size
  claim result.is_empty() == every supplier in @schedule.suppliers[id] {
    every day in dates.first..dates.last + 1 { @histories[supplier].has_covered(day, night) }
  }

  @schedule.suppliers[id]
    .filter(supplier => not @histories[supplier].shows_covered(dates, night))
    .map(supplier => @schedule.jobs[supplier].name)
}

fn Record.push(edit self, id: JobId, run: FinishedRun) {
  proved require id < @histories.size and run.dates.first == @histories[id].end
  proved require max(run.night, run.dates.last) <= @tonight

  @histories[id].push(run.of_job(id))
}

// Refuses anything but the job's last run, and says what the record has for those dates.
fn Record.check_is_last(self, id: JobId, run: FinishedRun) {
  history = @histories[id]
  if history.runs.last() is some(last) {
    if last == run.of_job(id) { return }
    if history.runs.has(run.of_job(id)) { fail RecordError.not_last(@as_finished(last)) }
  }

  if history.covering(run.dates).last() is some(other) {
    fail RecordError.not_exact(@as_finished(other))
  }

  if @schedule.start <= run.dates.first < history.first {
    fail RecordError.before_record(run.job, run.dates.first)
  }

  fail RecordError.not_recorded(run)
}

fn Record.as_finished(self, run: Run) -> FinishedRun {
  FinishedRun { night: run.night, job: @schedule.jobs[run.job].name, dates: run.dates }
}

// Names the jobs with a recorded run that this one supplied. A run from an earlier night can't have
// used it, and was made before its job needed this one.
fn Record.jobs_supplied(self, id: JobId, run: FinishedRun) -> List<Text> {
  require id < @histories.size
  claim result.is_empty() == not @has_supplied(id, run)

  var names = List<Text>()
  for other, history in @histories {
    if @schedule.suppliers[other].has(id)
        and history.covering(run.dates).any(later => run.night <= later.night) {
      names.push(@schedule.jobs[other].name)
    }
  }

  names
}
