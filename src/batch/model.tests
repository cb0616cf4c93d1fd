// Compares plans with a slow model that lives through each night in turn. The model works on
// calendar dates, and shares only the data types with the library.
import time { Date }
import ./backlog { JobStatus, NextRun, Readiness }
import ./calendars { Calendar, Weekday, Weekdays }
import ./days { Day, MonthEnd, Span }
import ./jobs { Cutoff, Job }
import ./outages { Outage }
import ./plans { Plan }
import ./record_files
import ./records { FinishedRun, Record }
import ./rules { Rule }
import ./schedules { CalendarExpired, Schedule }
import ./tracks { Run }

// A number of days from the start. It reaches across a year's end and a leap day.
type Offset = Int where 0 <= it <= 120

fn date_at(offset: Int) -> Date { plus(Date { year: 2027, month: 11, day: 20 }, offset) }

fn plus(date: Date, count: Int) -> Date { date.plus_days(count) else panic("it's near 2027") }

// A job to generate. A closure is a run of holidays, which may take in a whole month. Jobs are
// listed by their `place`, so one may come before its suppliers.
pub data Sketch {
  place: u8,
  rule: Rule,
  weekdays: Weekdays,
  closures: Few<Closure>,
  cutoff: Cutoff,
  respects_month_ends: Bool,
  needs: Few<u8>,
}

pub data Closure { from: Offset, length: Length }
type Length = Int where 1 <= it <= 45
type Few<T> = List<T> where it.size <= 3
pub type Sketches = List<Sketch> where 2 <= it.size <= 5

pub fn jobs_of(sketches: [Sketch]) -> List<Job> {
  positions = List.filled_by(sketches.size, i => i).sorted_by(i => sketches[i].place)
  positions.map(i => {
    sketch = sketches[i]
    holidays = sketch.closures.flat_map(closure => {
      List.filled_by(closure.length, k => date_at(closure.from + k).day_number())
    })

    Job {
      name: "job{i}",
      rule: sketch.rule,
      calendar: Calendar { weekdays: sketch.weekdays, holidays: Set.of(holidays) },
      cutoff: sketch.cutoff,
      respects_month_ends: sketch.respects_month_ends,
      needs: if i == 0 { [] } else { sketch.needs.map(need => "job{Int(need) % i}") },
    }
  })
}

// Keeps the listed order, except that each job pulls its suppliers ahead of it.
fn in_running_order(listed: [Job]) -> List<Job> {
  var ordered = List<Job>()
  for job in listed { pull_ahead(edit ordered, listed, job.name) }
  ordered
}

fn pull_ahead(edit ordered: List<Job>, listed: [Job], name: Str) {
  if ordered.any(job => job.name == name) { return }
  job = listed.first_where(other => other.name == name) else panic("drawn needs name drawn jobs")
  for need in job.needs { pull_ahead(edit ordered, listed, need) }
  ordered.push(job)
}

fn falls_on(date: Date, weekdays: [Weekday]) -> Bool {
  weekdays.any(weekday => Int(weekday) + 1 == date.weekday())
}

fn is_open(job: Job, date: Date) -> Bool {
  falls_on(date, job.calendar.weekdays) and not job.calendar.holidays.has(date.day_number())
}

fn is_due(job: Job, date: Date) -> Bool {
  is_month_end = plus(date, 1).day == 1
  earlier = date.with_day(1).through(plus(date, -1)).count(other => is_open(job, other))
  later = plus(date, 1).through(date.with_day(31)).count(other => is_open(job, other))
  is_last_chance = is_month_end and earlier == 0 and not is_open(job, date)
  match job.rule {
    :daily => true
    :every_workday => is_open(job, date)
    :weekly(weekdays) => falls_on(date, weekdays)
    :day_of_month(n) => date.day == n or (is_month_end and date.day < n)
    :workday(n) => is_last_chance
      or (is_open(job, date) and (earlier + 1 == n or (earlier + 1 < n and later == 0)))
    :workday_from_end(n) => is_last_chance
      or (is_open(job, date) and (later + 1 == n or (later + 1 < n and earlier == 0)))
  }
}

fn is_in_reach(job: Job, date: Date, night: Date) -> Bool {
  match job.cutoff {
    :same_day => date <= night
    :previous_day => date < night
    :previous_month => date.year_month() < night.year_month()
  }
}

data Work { job: Text, dates: List<Date>, due: Date }
data Made { work: Work, night: Date }

type Model {
  jobs: List<Job>,
  assigned: Set<(Text, Date)> = Set(),
  covered: Set<(Text, Date)> = Set(),
  waiting: List<Work> = [],
  made: List<Made> = [],
}

// Each job that's due tonight takes the dates that it hasn't taken yet.
fn Model.fall_due(edit self, night: Date) {
  for job in @jobs {
    if not is_due(job, night) { continue }
    dates = date_at(0).through(night).filter(date => {
      is_in_reach(job, date, night) and not @assigned.has((job.name, date))
    })

    for date in dates { @assigned.add((job.name, date)) }
    for group in dates.chunks_by(date => if job.respects_month_ends { date.month } else { 1 }) {
      @waiting.push(Work { job: job.name, dates: copy group, due: night })
    }
  }
}

// Makes every waiting run that can go tonight.
fn Model.work(edit self, night: Date) {
  for job in @jobs {
    if not is_open(job, night) { continue }
    while @waiting.find_where(work => work.job == job.name) is some(at) {
      if not @waiting[at].dates.all(date => job.needs.all(need => @covered.has((need, date)))) {
        break
      }

      work = @waiting.remove(at)
      for date in work.dates { @covered.add((job.name, date)) }
      @made.push(Made { work, night })
    }
  }
}

// Returns the model once every night up to `last` has gone as planned.
fn lived_through(listed: [Job], last: Date) -> Model {
  var model = Model { jobs: in_running_order(listed) }
  for night in date_at(0).through(last) {
    model.fall_due(night)
    model.work(night)
  }

  model
}

// Lives on from an outage that began on `since`, whose runs have fallen due already. Nothing goes
// before `tonight`. Returns the nights from then to `last` that leave no trace of the outage.
fn Model.catch_up(edit self, since: Date, tonight: Date, last: Date) -> List<Date> {
  var undisturbed = lived_through(@jobs, plus(since, -1)), level_nights = List<Date>()
  for night in since.through(last) {
    undisturbed.fall_due(night)
    undisturbed.work(night)
    if night > since { @fall_due(night) }
    if night < tonight { continue }
    @work(night)
    if @covered == undisturbed.covered { level_nights.push(night) }
  }

  level_nights
}

fn Made.text(self) -> Text {
  dates = @work.dates
  "{@work.job} {dates[0]} {dates[dates.size - 1]} due {@work.due} on {@night}"
}

// Describes the runs from this night on, with their links to any of `linkable`.
fn Model.describe(self, first_night: Date, linkable: [Made]) -> List<(Text, List<Text>)> {
  @made.filter(made => made.night >= first_night).map(made => {
    links = linkable.filter(other => {
      @jobs.any(job => job.name == made.work.job and job.needs.has(other.work.job))
        and other.work.dates.any(date => made.work.dates.has(date))
    })

    (made.text(), links.map(link => link.text()).sorted())
  })
}

fn describe(plan: Plan) -> List<(Text, List<Text>)> {
  plan.runs().map(run => {
    (run_text(plan, run), plan.waits_for(run).map(link => run_text(plan, link)).sorted())
  })
}

fn run_text(plan: Plan, run: Run) -> Text {
  [first, last, due, night] = [run.dates.first, run.dates.last, run.due, run.night].map(day => {
    Date.from_day_number(day)
  }) else panic("there are four")

  "{plan.schedule.jobs[run.job].name} {first} {last} due {due} on {night}"
}

// For each job, how many months after an answer's last night its calendar ends, if it does.
type Endings = [MonthsLater?; 5]
type MonthsLater = Int where -2 <= it <= 2

// Gives the calendars last dates, and asks again for `endless`, which has been checked without
// them. The answer has to be the same, unless one of those dates is before its last night.
fn expect_same_or_refused<E>(
  endless: Plan,
  endings: Endings,
  ask: fn(Schedule) -> Plan fails CalendarExpired | E,
) {
  last_night = Date.from_day_number(endless.nights.last)
  var listed = endless.schedule.jobs, passed = List<CalendarExpired>()
  for i, edit job in listed {
    months = endings[i] else continue
    month = last_night.plus_months(months) else panic("it's near 2027")
    last_date = month.with_day(31).day_number()
    job.calendar.valid_through = MonthEnd(last_date)
    if months < 0 { passed.push(CalendarExpired { job: job.name, last_date }) }
  }

  plan = ask(Schedule(endless.schedule.start, listed)) catch CalendarExpired(e) {
    expect passed.has(e) and passed.all(other => e.last_date <= other.last_date)
    return
  }

  expect passed.is_empty()
  expect plan.nights == endless.nights and describe(plan) == describe(endless)
}

test "a plan has the model's runs, nights, order and links" (
  sketches: Sketches,
  a: Offset,
  b: Offset,
  endings: Endings,
) {
  listed = jobs_of(sketches)
  (first, last) = (date_at(min(a, b)), date_at(max(a, b)))
  model = lived_through(listed, last)
  nights = Span { first: first.day_number(), last: last.day_number() }
  plan = Plan(Schedule(date_at(0).day_number(), listed), nights)
  expect describe(plan) == model.describe(first, model.made)
  expect_same_or_refused(plan, endings, schedule => Plan(schedule, nights))
}

// Leaves the runs after the first `count` waiting, as if the machine had stopped there.
fn Model.undo_after(edit self, count: Size) {
  while @made.size > count and @made.pop() is some(made) {
    for date in made.work.dates { _ = @covered.swap_remove((made.work.job, date)) }
    @waiting.insert(0, made.work)
  }
}

test "a catch-up, and the ordinary plans after it, make just the runs that the model does" (
  sketches: Sketches,
  a: Offset,
  b: Offset,
  made_before_stopping: u8,
  endings: Endings,
) {
  listed = jobs_of(sketches)
  (since, tonight) = (date_at(min(a, b)), date_at(max(a, b)))
  var model = lived_through(listed, since)

  // The outage strikes partway through its first night.
  model.undo_after(model.made.count(made => made.night < since) + Int(made_before_stopping) % 4)
  var done = Map<Text, Day>()
  for made in model.made.filter(made => made.night == since) {
    done[made.work.job] = made.work.dates[made.work.dates.size - 1].day_number()
  }

  outage = Outage { since: since.day_number(), tonight: tonight.day_number(), done }
  expect_catch_up(listed, outage, model, endings)
}

// Checks the catch-up and the 40 nights after it. `stopped` is the model as the outage left it,
// with the runs of its first night already due.
fn expect_catch_up(listed: [Job], outage: Outage, stopped: Model, endings: Endings) {
  (since, tonight) = (Date.from_day_number(outage.since), Date.from_day_number(outage.tonight))
  schedule = Schedule(date_at(0).day_number(), listed)
  plan = outages.catch_up(schedule, outage)
  after = Plan(schedule, Span { first: plan.nights.last + 1, last: plan.nights.last + 40 })

  // It's over on the first night that leaves no trace of the outage, and no later one has any.
  (over, last_night) =
    (Date.from_day_number(plan.nights.last), Date.from_day_number(after.nights.last))
  var model = Model { ..stopped, made: [] }
  expect model.catch_up(since, tonight, last_night) == over.through(last_night)

  expected = model.describe(tonight, model.made)
  catching_up = model.made.count(made => made.night.day_number() <= plan.nights.last)
  expect describe(plan) == expected[..catching_up]
  expect describe(after).map(run => run.0) == expected[catching_up..].map(run => run.0)
  expect_same_or_refused(plan, endings, ending => outages.catch_up(ending, outage))

  // Later plans don't know of the outage, so a link names a run as it was planned. Its dates have
  // been finished all the same, before the outage or by a run that ends where the link does.
  for run in after.runs() {
    for link in after.waits_for(run) {
      (job, last) = (schedule.jobs[link.job].name, Date.from_day_number(link.dates.last))
      expect stopped.covered.has((job, last)) or model.made.any(made => {
        made.work.job == job
          and made.work.dates.last() == last
          and made.night.day_number() <= run.night
      })
    }
  }
}

// How many dates a job is ahead of its plan, or behind it. It may well be in the middle of a run.
type Drift = Int where -45 <= it <= 45

// Returns the last date that the job has covered, or the eve of the start.
fn Model.reached(self, job: Str) -> Date { date_at(@covered.count(entry => entry.0 == job) - 1) }

// Has a job cover just the dates up to `last`. What's left of a run keeps its due night.
fn Model.move_to(edit self, job: Str, last: Date) {
  runs = @made.map(made => made.work) + @waiting
  @made.retain(made => made.work.job != job)
  @waiting.retain(work => work.job != job)
  for work in runs {
    dates = work.dates.filter(date => date > last)
    if work.job == job and not dates.is_empty() { @waiting.push(Work { ..work, dates }) }
  }

  @covered.retain(entry => entry.0 != job)
  for date in date_at(0).through(last) {
    @covered.add((job, date))
    @assigned.add((job, date))
  }
}

test "a catch-up makes the model's runs when jobs are behind, ahead or partway through a run" (
  sketches: Sketches,
  a: Offset,
  b: Offset,
  drifts: [Drift; 5],
  endings: Endings,
) {
  listed = jobs_of(sketches)
  (since, tonight) = (date_at(min(a, b)), date_at(max(a, b)))
  var model = lived_through(listed, plus(since, -1)), done = Map<Text, Day>()
  model.fall_due(since)
  for i, job in in_running_order(listed) {
    planned = model.reached(job.name)
    var last = max(date_at(-1), min(plus(planned, drifts[i]), tonight))
    for need in job.needs { last = min(last, model.reached(need)) }
    if last == planned { continue }
    model.move_to(job.name, last)
    done[job.name] = last.day_number()
  }

  outage = Outage { since: since.day_number(), tonight: tonight.day_number(), done }
  expect_catch_up(listed, outage, model, endings)
}

// The model's record: how far each job had got when it began, and the runs since.
type Ledger { begun: Map<Text, Date> = Map(), runs: List<Made> = [] }

fn Ledger.shows(self, job: Str, date: Date, night: Date) -> Bool {
  date <= (@begun.get(job) else date_at(-1))
    or @runs.any(run => run.work.job == job and run.work.dates.has(date) and run.night <= night)
}

fn Ledger.first_uncovered(self, job: Str, tonight: Date) -> Date {
  var date = date_at(0)
  while @shows(job, date, tonight) { date = plus(date, 1) }
  date
}

fn Ledger.allows(self, job: Job, run: Made, tonight: Date) -> Bool {
  dates = run.work.dates
  previous = @runs.last_where(other => other.work.job == job.name)
  dates[0] == @first_uncovered(job.name, tonight)
    and (previous?.night else run.night) <= run.night <= tonight
    and is_open(job, run.night)
    and dates.all(
      date => date <= run.night and job.needs.all(need => @shows(need, date, run.night))
    )
    and not (job.respects_month_ends and dates[1..].any(date => date.day == 1))
}

fn run_of(job: Str, first: Date, last: Date, night: Date) -> Made {
  Made { work: Work { job, dates: first.through(last), due: night }, night }
}

fn Work.span(self) -> Span {
  Span { first: @dates[0].day_number(), last: @dates[@dates.size - 1].day_number() }
}

fn Made.as_finished(self) -> FinishedRun {
  FinishedRun { night: @night.day_number(), job: @work.job, dates: @work.span() }
}

// A job's old entries. They keep none of its rules, as if the schedule had been edited since.
data Past { days_behind: Length?, runs: Few<OldRun> }
data OldRun { length: Length, nights_ago: Small }
type Small = Int where 0 <= it <= 7

fn recorded(listed: [Job], pasts: [Past], tonight: Date) -> (Ledger, Record) {
  var ledger = Ledger {}
  var record = Record(Schedule(date_at(0).day_number(), listed), tonight.day_number())
  for i, job in listed {
    if pasts[i].days_behind is some(behind) {
      last = max(date_at(-1), plus(tonight, 1 - behind))
      ledger.begun[job.name] = last
      record.restore(:covered(job.name, last.day_number()))
    }

    for past in pasts[i].runs {
      first = ledger.first_uncovered(job.name, tonight)
      if first > tonight { break }
      last = min(plus(first, past.length - 1), tonight)
      run = run_of(job.name, first, last, plus(tonight, -past.nights_ago))
      record.restore(:finished(run.as_finished()))
      ledger.runs.push(run)
    }
  }

  (ledger, record)
}

// A run that's near the job's first uncovered date, on a night that's near its last or tonight.
data Attempt { job: u8, skew: Skew?, more_dates: Small, delay: Small, is_recent: Bool }
type Skew = Int where -2 <= it <= 1

test "a run is recorded just when the model allows it" (
  sketches: Sketches,
  pasts: [Past; 5],
  offset: Offset,
  attempts: List<Attempt>,
) {
  listed = jobs_of(sketches)
  tonight = date_at(offset)
  var (ledger, record) = recorded(listed, pasts, tonight)
  for attempt in attempts {
    job = listed[Int(attempt.job) % listed.size]
    first = plus(ledger.first_uncovered(job.name, tonight), attempt.skew else 0)
    last = plus(first, attempt.more_dates)
    night = if attempt.is_recent {
      plus(tonight, 1 - attempt.delay)
    } else {
      plus(last, attempt.delay - 1)
    }

    run = run_of(job.name, first, last, night)
    if ledger.allows(job, run, tonight) {
      expect record.finish(run.as_finished())
      ledger.runs.push(run)
    } else if not ledger.runs.has(run) {
      expect record.finish(run.as_finished()) fails _
    }
  }

  for run in ledger.runs { expect not record.finish(run.as_finished()) }
}

// The model has to have had tonight's runs fall due, and to have made none of them.
fn Model.status(self, tonight: Date) -> List<JobStatus> {
  @jobs.map(job => {
    work = @waiting.first_where(work => work.job == job.name)
      else return JobStatus { job: job.name, next: none }
    behind = Set.of(job.needs)
      .keys()
      .filter(need => work.dates.any(date => not @covered.has((need, date))))
    var readiness: Readiness = if behind.is_empty() { :ready } else { :waits_for(behind) }
    if not is_open(job, tonight) { readiness = :closed }
    JobStatus {
      job: job.name,
      next: NextRun { dates: work.span(), due: work.due.day_number(), readiness },
    }
  })
}

// Checks a plan's runs against those that the model has made, with their links in order.
fn Model.expect_listing(self, plan: Plan, ledger: Ledger) {
  runs = plan.runs()
  expect runs.map(run => run_text(plan, run)) == @made.map(made => made.text())

  linkable = ledger.runs + @made
  for i, made in @made {
    links = Set.of(@jobs[runs[i].job].needs).keys().flat_map(need => linkable.filter(other => {
      other.work.job == need and other.work.dates.any(date => made.work.dates.has(date))
    }))

    expect plan.waits_for(runs[i]).map(link => run_text(plan, link))
      == links.map(link => link.text())
  }
}

test "a record gives the model's status, night and catch-up" (
  sketches: Sketches,
  pasts: [Past; 5],
  offset: Offset,
) {
  listed = jobs_of(sketches)
  tonight = date_at(offset)
  (ledger, record) = recorded(listed, pasts, tonight)
  var model = lived_through(listed, plus(tonight, -1))
  model.fall_due(tonight)
  for job in listed {
    model.move_to(job.name, plus(ledger.first_uncovered(job.name, tonight), -1))
  }

  expect backlog.status(record) == model.status(tonight)

  var after_tonight = copy model
  after_tonight.work(tonight)
  after_tonight.expect_listing(backlog.tonight(record), ledger)

  plan = backlog.catch_up(record)
  over = Date.from_day_number(plan.nights.last)
  expect model.catch_up(tonight, tonight, over) == [over]
  model.expect_listing(plan, ledger)
}

test "what tonight lists can be recorded in order, and each run then leaves the list" (
  sketches: Sketches,
  pasts: [Past; 5],
  offset: Offset,
) {
  var record = recorded(jobs_of(sketches), pasts, date_at(offset)).1
  runs = backlog.tonight(record).runs()
  for i, run in runs {
    finished = FinishedRun {
      night: run.night,
      job: record.schedule.jobs[run.job].name,
      dates: run.dates,
    }

    expect record.finish(finished)
    expect backlog.tonight(record).runs() == runs[i + 1..]
  }
}

test "a new record has each job where the model's earlier nights leave it" (
  sketches: Sketches,
  offset: Offset,
) {
  listed = jobs_of(sketches)
  model = lived_through(listed, date_at(offset - 1))
  expect records.begin(Schedule(date_at(0).day_number(), listed), date_at(offset).day_number())
    == model.jobs.map(job => records.Entry.covered(job.name, model.reached(job.name).day_number()))
}

fn Ledger.may_take_back(self, listed: [Job], run: Made) -> Bool {
  has_supplied = @runs.any(other => {
    listed.any(job => job.name == other.work.job and job.needs.has(run.work.job))
      and other.work.dates.any(date => run.work.dates.has(date))
      and other.night >= run.night
  })

  @runs.filter(other => other.work.job == run.work.job).last() == run and not has_supplied
}

fn Ledger.text(self) -> Text {
  var text = "# A record is never empty.\n"
  for job, last in @begun { text.add("covered {job} {last}\n") }
  for run in @runs { text.add("{run.night} {run.work.job} {run.work.span()}\n") }
  text
}

// A run to take back is counted from the latest that was ever recorded.
type Step = finish_next | take_back(runs_ago: Small)

test "a run is taken back just when the model allows it, as if it had never been recorded" (
  sketches: Sketches,
  pasts: [Past; 5],
  offset: Offset,
  steps: List<Step>,
) {
  listed = jobs_of(sketches)
  tonight = date_at(offset)
  var (ledger, record) = recorded(listed, pasts, tonight)
  var text = ledger.text(), ever_recorded = copy ledger.runs
  for step in steps {
    match step {
      :finish_next => if backlog.tonight(record).runs().first() is some(next) {
        first = Date.from_day_number(next.dates.first)
        last = Date.from_day_number(next.dates.last)
        run = run_of(record.schedule.jobs[next.job].name, first, last, tonight)
        expect record.finish(run.as_finished())
        record_files.append(edit text, :finished(run.as_finished()))
        ledger.runs.push(run)
        ever_recorded.push(run)
      }
      :take_back(runs_ago) => if ever_recorded.get(ever_recorded.size - 1 - runs_ago) is some(run) {
        if ledger.may_take_back(listed, run) {
          record.take_back(run.as_finished())
          record_files.mark_taken_back(edit text, run.as_finished())
          ledger.runs.retain(other => other != run)
        }

        expect record.take_back(run.as_finished()) fails _
      }
    }

    expect record == record_files.parse(ledger.text(), record.schedule, record.tonight)
    expect record == record_files.parse(text, record.schedule, record.tonight)
  }
}
