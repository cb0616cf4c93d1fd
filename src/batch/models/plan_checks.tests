// Compares plans and catch-ups with the model in `nights`.
import time { Date }
import ../days { Day, MonthEnd, Span }
import ../jobs { Job }
import ../outages { Outage }
import ../plans { Plan }
import ../schedules { CalendarExpired, Schedule }
import ../tracks { Run }
import ./nights { Made, Model, in_running_order, lived_through }
import ./sketches { Offset, Sketches, date_at, jobs_of, plus }

// Writes one of the library's runs as `Made.text` writes the model's.
pub fn run_text(plan: Plan, run: Run) -> Text {
  [first, last, due, night] = [run.dates.first, run.dates.last, run.due, run.night].map(day => {
    Date.from_day_number(day)
  }) else panic("there are four")

  "{plan.schedule.jobs[run.job].name} {first} {last} due {due} on {night}"
}

fn describe(plan: Plan) -> List<(Text, List<Text>)> {
  plan.runs().map(run => {
    (run_text(plan, run), plan.waits_for(run).map(link => run_text(plan, link)).sorted())
  })
}

// Describes the runs from this night on, with their links to any of `linkable`.
fn Model.describe(self, first_night: Date, linkable: [Made]) -> List<(Text, List<Text>)> {
  @made.filter(made => made.night >= first_night).map(made => {
    links = linkable.filter(other => {
      @jobs.any(job => job.name == made.work.job and job.needs.has(other.work.job))
        and other.work.dates.any(date => made.work.dates.has(date))
    })

    (made.text(), links.map(link => link.text()).sorted())
  })
}

// For each job, how many months after an answer's last night its calendar ends, if it does.
type Endings = [MonthsLater?; 5]
type MonthsLater = Int where -2 <= it <= 2

// Gives the calendars last dates, and asks again for `endless`, which has been checked without
// them. The answer has to be the same, unless one of those dates is before its last night.
fn expect_same_or_refused<E>(
  endless: Plan,
  endings: Endings,
  ask: fn(Schedule) -> Plan fails CalendarExpired | E,
) {
  last_night = Date.from_day_number(endless.nights.last)
  var listed = endless.schedule.jobs, passed = List<CalendarExpired>()
  for i, edit job in listed {
    months = endings[i] else continue
    month = last_night.plus_months(months) else panic("it's near 2027")
    last_date = month.with_day(31).day_number()
    job.calendar.valid_through = MonthEnd(last_date)
    if months < 0 { passed.push(CalendarExpired { job: job.name, last_date }) }
  }

  plan = ask(Schedule(endless.schedule.start, listed)) catch CalendarExpired(e) {
    expect passed.has(e) and passed.all(other => e.last_date <= other.last_date)
    return
  }

  expect passed.is_empty()
  expect plan.nights == endless.nights and describe(plan) == describe(endless)
}

test "a plan has the model's runs, nights, order and links" (
  sketches: Sketches,
  a: Offset,
  b: Offset,
  endings: Endings,
) {
  listed = jobs_of(sketches)
  (first, last) = (date_at(min(a, b)), date_at(max(a, b)))
  model = lived_through(listed, last)
  nights = Span { first: first.day_number(), last: last.day_number() }
  plan = Plan(Schedule(date_at(0).day_number(), listed), nights)
  expect describe(plan) == model.describe(first, model.made)
  expect_same_or_refused(plan, endings, schedule => Plan(schedule, nights))
}

// Checks the catch-up and the 40 nights after it. `stopped` is the model as the outage left it,
// with the runs of its first night already due.
fn expect_catch_up(listed: [Job], outage: Outage, stopped: Model, endings: Endings) {
  (since, tonight) = (Date.from_day_number(outage.since), Date.from_day_number(outage.tonight))
  schedule = Schedule(date_at(0).day_number(), listed)
  plan = outages.catch_up(schedule, outage)
  after = Plan(schedule, Span { first: plan.nights.last + 1, last: plan.nights.last + 40 })

  // It's over on the first night that leaves no trace of the outage, and no later one has any.
  (over, last_night) =
    (Date.from_day_number(plan.nights.last), Date.from_day_number(after.nights.last))
  var model = Model { ..stopped, made: [] }
  expect model.catch_up(since, tonight, last_night) == over.through(last_night)

  expected = model.describe(tonight, model.made)
  catching_up = model.made.count(made => made.night.day_number() <= plan.nights.last)
  expect describe(plan) == expected[..catching_up]
  expect describe(after).map(run => run.0) == expected[catching_up..].map(run => run.0)
  expect_same_or_refused(plan, endings, ending => outages.catch_up(ending, outage))

  // Later plans don't know of the outage, so a link names a run as it was planned. Its dates have
  // been finished all the same, before the outage or by a run that ends where the link does.
  for run in after.runs() {
    for link in after.waits_for(run) {
      (job, last) = (schedule.jobs[link.job].name, Date.from_day_number(link.dates.last))
      expect stopped.covered.has((job, last)) or model.made.any(made => {
        made.work.job == job
          and made.work.dates.last() == last
          and made.night.day_number() <= run.night
      })
    }
  }
}

test "a catch-up, and the ordinary plans after it, make just the runs that the model does" (
  sketches: Sketches,
  a: Offset,
  b: Offset,
  made_before_stopping: u8,
  endings: Endings,
) {
  listed = jobs_of(sketches)
  (since, tonight) = (date_at(min(a, b)), date_at(max(a, b)))
  var model = lived_through(listed, since)

  // The outage strikes partway through its first night.
  model.undo_after(model.made.count(made => made.night < since) + Int(made_before_stopping) % 4)
  var done = Map<Text, Day>()
  for made in model.made.filter(made => made.night == since) {
    done[made.work.job] = made.work.dates[made.work.dates.size - 1].day_number()
  }

  outage = Outage { since: since.day_number(), tonight: tonight.day_number(), done }
  expect_catch_up(listed, outage, model, endings)
}

// How many dates a job is ahead of its plan, or behind it. It may well be in the middle of a run.
type Drift = Int where -45 <= it <= 45

test "a catch-up makes the model's runs when jobs are behind, ahead or partway through a run" (
  sketches: Sketches,
  a: Offset,
  b: Offset,
  drifts: [Drift; 5],
  endings: Endings,
) {
  listed = jobs_of(sketches)
  (since, tonight) = (date_at(min(a, b)), date_at(max(a, b)))
  var model = lived_through(listed, plus(since, -1)), done = Map<Text, Day>()
  model.fall_due(since)
  for i, job in in_running_order(listed) {
    planned = model.reached(job.name)
    var last = max(date_at(-1), min(plus(planned, drifts[i]), tonight))
    for need in job.needs { last = min(last, model.reached(need)) }
    if last == planned { continue }
    model.move_to(job.name, last)
    done[job.name] = last.day_number()
  }

  outage = Outage { since: since.day_number(), tonight: tonight.day_number(), done }
  expect_catch_up(listed, outage, model, endings)
}
