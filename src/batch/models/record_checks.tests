// Compares a record with the model in `ledgers`, and what it leaves to run with the one in
// `nights`.
import time { Date }
import ../backlog
import ../jobs { Job }
import ../plans { Plan }
import ../record_files
import ../records { FinishedRun, Record }
import ../schedules { Schedule }
import ./ledgers { Ledger }
import ./nights { Made, Model, Work, lived_through }
import ./plan_checks { run_text }
import ./sketches { Few, Length, Offset, Sketches, date_at, jobs_of, plus }

fn run_of(job: Str, first: Date, last: Date, night: Date) -> Made {
  Made { work: Work { job, dates: first.through(last), due: night }, night }
}

fn Made.as_finished(self) -> FinishedRun {
  FinishedRun { night: @night.day_number(), job: @work.job, dates: @work.span() }
}

// A job's old entries. They keep none of its rules, as if the schedule had been edited since.
data Past { days_behind: Length?, runs: Few<OldRun> }
data OldRun { length: Length, nights_ago: Small }
type Small = Int where 0 <= it <= 7

fn recorded(listed: [Job], pasts: [Past], tonight: Date) -> (Ledger, Record) {
  var ledger = Ledger {}
  var record = Record(Schedule(date_at(0).day_number(), listed), tonight.day_number())
  for i, job in listed {
    if pasts[i].days_behind is some(behind) {
      last = max(date_at(-1), plus(tonight, 1 - behind))
      ledger.begun[job.name] = last
      record.restore(:covered(job.name, last.day_number()))
    }

    for past in pasts[i].runs {
      first = ledger.first_uncovered(job.name, tonight)
      if first > tonight { break }
      last = min(plus(first, past.length - 1), tonight)
      run = run_of(job.name, first, last, plus(tonight, -past.nights_ago))
      record.restore(:finished(run.as_finished()))
      ledger.runs.push(run)
    }
  }

  (ledger, record)
}

test "a new record has each job where the model's earlier nights leave it" (
  sketches: Sketches,
  offset: Offset,
) {
  listed = jobs_of(sketches)
  model = lived_through(listed, date_at(offset - 1))
  expect records.begin(Schedule(date_at(0).day_number(), listed), date_at(offset).day_number())
    == model.jobs.map(job => records.Entry.covered(job.name, model.reached(job.name).day_number()))
}

// Checks a plan's runs against those that the model has made, with their links in order.
fn Model.expect_listing(self, plan: Plan, ledger: Ledger) {
  runs = plan.runs()
  expect runs.map(run => run_text(plan, run)) == @made.map(made => made.text())

  linkable = ledger.runs + @made
  for i, made in @made {
    links = Set.of(@jobs[runs[i].job].needs).keys().flat_map(need => linkable.filter(other => {
      other.work.job == need and other.work.dates.any(date => made.work.dates.has(date))
    }))

    expect plan.waits_for(runs[i]).map(link => run_text(plan, link))
      == links.map(link => link.text())
  }
}

test "a record gives the model's status, night and catch-up" (
  sketches: Sketches,
  pasts: [Past; 5],
  offset: Offset,
) {
  listed = jobs_of(sketches)
  tonight = date_at(offset)
  (ledger, record) = recorded(listed, pasts, tonight)
  var model = lived_through(listed, plus(tonight, -1))
  model.fall_due(tonight)
  for job in listed {
    model.move_to(job.name, plus(ledger.first_uncovered(job.name, tonight), -1))
  }

  expect backlog.status(record) == model.status(tonight)

  var after_tonight = copy model
  after_tonight.work(tonight)
  after_tonight.expect_listing(backlog.tonight(record), ledger)

  plan = backlog.catch_up(record)
  over = Date.from_day_number(plan.nights.last)
  expect model.catch_up(tonight, tonight, over) == [over]
  model.expect_listing(plan, ledger)
}

test "what tonight lists can be recorded in order, and each run then leaves the list" (
  sketches: Sketches,
  pasts: [Past; 5],
  offset: Offset,
) {
  var record = recorded(jobs_of(sketches), pasts, date_at(offset)).1
  runs = backlog.tonight(record).runs()
  for i, run in runs {
    finished = FinishedRun {
      night: run.night,
      job: record.schedule.jobs[run.job].name,
      dates: run.dates,
    }

    expect record.finish(finished)
    expect backlog.tonight(record).runs() == runs[i + 1..]
  }
}

// A run that's near the job's first uncovered date, on a night that's near its last or tonight.
data Attempt { job: u8, skew: Skew?, more_dates: Small, delay: Small, is_recent: Bool }
type Skew = Int where -2 <= it <= 1

test "a run is recorded just when the model allows it" (
  sketches: Sketches,
  pasts: [Past; 5],
  offset: Offset,
  attempts: List<Attempt>,
) {
  listed = jobs_of(sketches)
  tonight = date_at(offset)
  var (ledger, record) = recorded(listed, pasts, tonight)
  for attempt in attempts {
    job = listed[Int(attempt.job) % listed.size]
    first = plus(ledger.first_uncovered(job.name, tonight), attempt.skew else 0)
    last = plus(first, attempt.more_dates)
    night = if attempt.is_recent {
      plus(tonight, 1 - attempt.delay)
    } else {
      plus(last, attempt.delay - 1)
    }

    run = run_of(job.name, first, last, night)
    if ledger.allows(job, run, tonight) {
      expect record.finish(run.as_finished())
      ledger.runs.push(run)
    } else if not ledger.runs.has(run) {
      expect record.finish(run.as_finished()) fails _
    }
  }

  for run in ledger.runs { expect not record.finish(run.as_finished()) }
}

// A run to take back is counted from the latest that was ever recorded.
type Step = finish_next | take_back(runs_ago: Small)

test "a run is taken back just when the model allows it, as if it had never been recorded" (
  sketches: Sketches,
  pasts: [Past; 5],
  offset: Offset,
  steps: List<Step>,
) {
  listed = jobs_of(sketches)
  tonight = date_at(offset)
  var (ledger, record) = recorded(listed, pasts, tonight)
  var text = ledger.text(), ever_recorded = copy ledger.runs
  for step in steps {
    match step {
      :finish_next => if backlog.tonight(record).runs().first() is some(next) {
        first = Date.from_day_number(next.dates.first)
        last = Date.from_day_number(next.dates.last)
        run = run_of(record.schedule.jobs[next.job].name, first, last, tonight)
        expect record.finish(run.as_finished())
        record_files.append(edit text, :finished(run.as_finished()))
        ledger.runs.push(run)
        ever_recorded.push(run)
      }
      :take_back(runs_ago) => if ever_recorded.get(ever_recorded.size - 1 - runs_ago) is some(run) {
        if ledger.may_take_back(listed, run) {
          record.take_back(run.as_finished())
          record_files.mark_taken_back(edit text, run.as_finished())
          ledger.runs.retain(other => other != run)
        }

        expect record.take_back(run.as_finished()) fails _
      }
    }

    expect record == record_files.parse(ledger.text(), record.schedule, record.tonight)
    expect record == record_files.parse(text, record.schedule, record.tonight)
  }
}
