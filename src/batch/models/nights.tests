// A slow model of planning, which lives through each night in turn. It works on calendar dates, and
// shares only the data types with the library.
import time { Date }
import ../backlog { JobStatus, NextRun, Readiness }
import ../calendars { Weekday }
import ../days { Span }
import ../jobs { Job }
import ./sketches { date_at, plus }

// Keeps the listed order, except that each job pulls its suppliers ahead of it.
pub fn in_running_order(listed: [Job]) -> List<Job> {
  var ordered = List<Job>()
  for job in listed { pull_ahead(edit ordered, listed, job.name) }
  ordered
}

fn pull_ahead(edit ordered: List<Job>, listed: [Job], name: Str) {
  if ordered.any(job => job.name == name) { return }
  job = listed.first_where(other => other.name == name) else panic("drawn needs name drawn jobs")
  for need in job.needs { pull_ahead(edit ordered, listed, need) }
  ordered.push(job)
}

fn falls_on(date: Date, weekdays: [Weekday]) -> Bool {
  weekdays.any(weekday => Int(weekday) + 1 == date.weekday())
}

pub fn is_open(job: Job, date: Date) -> Bool {
  falls_on(date, job.calendar.weekdays) and not job.calendar.holidays.has(date.day_number())
}

fn is_due(job: Job, date: Date) -> Bool {
  is_month_end = plus(date, 1).day == 1
  earlier = date.with_day(1).through(plus(date, -1)).count(other => is_open(job, other))
  later = plus(date, 1).through(date.with_day(31)).count(other => is_open(job, other))
  is_last_chance = is_month_end and earlier == 0 and not is_open(job, date)
  match job.rule {
    :daily => true
    :every_workday => is_open(job, date)
    :weekly(weekdays) => falls_on(date, weekdays)
    :day_of_month(n) => date.day == n or (is_month_end and date.day < n)
    :workday(n) => is_last_chance
      or (is_open(job, date) and (earlier + 1 == n or (earlier + 1 < n and later == 0)))
    :workday_from_end(n) => is_last_chance
      or (is_open(job, date) and (later + 1 == n or (later + 1 < n and earlier == 0)))
  }
}

fn is_in_reach(job: Job, date: Date, night: Date) -> Bool {
  match job.cutoff {
    :same_day => date <= night
    :previous_day => date < night
    :previous_month => date.year_month() < night.year_month()
  }
}

pub data Work { job: Text, dates: List<Date>, due: Date }
pub data Made { work: Work, night: Date }

pub fn Work.span(self) -> Span {
  Span { first: @dates[0].day_number(), last: @dates[@dates.size - 1].day_number() }
}

pub fn Made.text(self) -> Text {
  dates = @work.dates
  "{@work.job} {dates[0]} {dates[dates.size - 1]} due {@work.due} on {@night}"
}

pub data Model {
  jobs: List<Job>,
  assigned: Set<(Text, Date)> = Set(),
  covered: Set<(Text, Date)> = Set(),
  waiting: List<Work> = [],
  made: List<Made> = [],
}

// Each job that's due tonight takes the dates that it hasn't taken yet.
pub fn Model.fall_due(edit self, night: Date) {
  for job in @jobs {
    if not is_due(job, night) { continue }
    dates = date_at(0).through(night).filter(date => {
      is_in_reach(job, date, night) and not @assigned.has((job.name, date))
    })

    for date in dates { @assigned.add((job.name, date)) }
    for group in dates.chunks_by(date => if job.respects_month_ends { date.month } else { 1 }) {
      @waiting.push(Work { job: job.name, dates: copy group, due: night })
    }
  }
}

// Makes every waiting run that can go tonight.
pub fn Model.work(edit self, night: Date) {
  for job in @jobs {
    if not is_open(job, night) { continue }
    while @waiting.find_where(work => work.job == job.name) is some(at) {
      if not @waiting[at].dates.all(date => job.needs.all(need => @covered.has((need, date)))) {
        break
      }

      work = @waiting.remove(at)
      for date in work.dates { @covered.add((job.name, date)) }
      @made.push(Made { work, night })
    }
  }
}

// Returns the model once every night up to `last` has gone as planned.
pub fn lived_through(listed: [Job], last: Date) -> Model {
  var model = Model { jobs: in_running_order(listed) }
  for night in date_at(0).through(last) {
    model.fall_due(night)
    model.work(night)
  }

  model
}

// Returns the last date that the job has covered, or the eve of the start.
pub fn Model.reached(self, job: Str) -> Date {
  date_at(@covered.count(entry => entry.0 == job) - 1)
}

// Leaves the runs after the first `count` waiting, as if the machine had stopped there.
pub fn Model.undo_after(edit self, count: Size) {
  while @made.size > count and @made.pop() is some(made) {
    for date in made.work.dates { _ = @covered.swap_remove((made.work.job, date)) }
    @waiting.insert(0, made.work)
  }
}

// Has a job cover just the dates up to `last`. What's left of a run keeps its due night.
pub fn Model.move_to(edit self, job: Str, last: Date) {
  runs = @made.map(made => made.work) + @waiting
  @made.retain(made => made.work.job != job)
  @waiting.retain(work => work.job != job)
  for work in runs {
    dates = work.dates.filter(date => date > last)
    if work.job == job and not dates.is_empty() { @waiting.push(Work { ..work, dates }) }
  }

  @covered.retain(entry => entry.0 != job)
  for date in date_at(0).through(last) {
    @covered.add((job, date))
    @assigned.add((job, date))
  }
}

// Lives on from an outage that began on `since`, whose runs have fallen due already. Nothing goes
// before `tonight`. Returns the nights from then to `last` that leave no trace of the outage.
pub fn Model.catch_up(edit self, since: Date, tonight: Date, last: Date) -> List<Date> {
  var undisturbed = lived_through(@jobs, plus(since, -1)), level_nights = List<Date>()
  for night in since.through(last) {
    undisturbed.fall_due(night)
    undisturbed.work(night)
    if night > since { @fall_due(night) }
    if night < tonight { continue }
    @work(night)
    if @covered == undisturbed.covered { level_nights.push(night) }
  }

  level_nights
}

// The model has to have had tonight's runs fall due, and to have made none of them.
pub fn Model.status(self, tonight: Date) -> List<JobStatus> {
  @jobs.map(job => {
    work = @waiting.first_where(work => work.job == job.name)
      else return JobStatus { job: job.name, next: none }
    behind = Set.of(job.needs)
      .keys()
      .filter(need => work.dates.any(date => not @covered.has((need, date))))
    var readiness: Readiness = if behind.is_empty() { :ready } else { :waits_for(behind) }
    if not is_open(job, tonight) { readiness = :closed }
    JobStatus {
      job: job.name,
      next: NextRun { dates: work.span(), due: work.due.day_number(), readiness },
    }
  })
}
