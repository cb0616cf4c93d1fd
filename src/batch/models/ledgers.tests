// A slow model of a record, which looks at each date in turn. It shares only the data types with
// the library.
import time { Date }
import ../jobs { Job }
import ./nights { Made, is_open }
import ./sketches { date_at, plus }

// The model's record: how far each job had got when it began, and the runs since.
pub data Ledger { begun: Map<Text, Date> = Map(), runs: List<Made> = [] }

fn Ledger.shows(self, job: Str, date: Date, night: Date) -> Bool {
  date <= (@begun.get(job) else date_at(-1))
    or @runs.any(run => run.work.job == job and run.work.dates.has(date) and run.night <= night)
}

pub fn Ledger.first_uncovered(self, job: Str, tonight: Date) -> Date {
  var date = date_at(0)
  while @shows(job, date, tonight) { date = plus(date, 1) }
  date
}

pub fn Ledger.allows(self, job: Job, run: Made, tonight: Date) -> Bool {
  dates = run.work.dates
  previous = @runs.last_where(other => other.work.job == job.name)
  dates[0] == @first_uncovered(job.name, tonight)
    and (previous?.night else run.night) <= run.night <= tonight
    and is_open(job, run.night)
    and dates.all(
      date => date <= run.night and job.needs.all(need => @shows(need, date, run.night))
    )
    and not (job.respects_month_ends and dates[1..].any(date => date.day == 1))
}

pub fn Ledger.may_take_back(self, listed: [Job], run: Made) -> Bool {
  has_supplied = @runs.any(other => {
    listed.any(job => job.name == other.work.job and job.needs.has(run.work.job))
      and other.work.dates.any(date => run.work.dates.has(date))
      and other.night >= run.night
  })

  @runs.filter(other => other.work.job == run.work.job).last() == run and not has_supplied
}

pub fn Ledger.text(self) -> Text {
  var text = "# A record is never empty.\n"
  for job, last in @begun { text.add("covered {job} {last}\n") }
  for run in @runs { text.add("{run.night} {run.work.job} {run.work.span()}\n") }
  text
}
