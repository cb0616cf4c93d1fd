// The command that drives the library in batch/. Only this file reads files or the clock.
import cli
import io
import system
import time { Date }
import ./batch/clocks { BusinessClock }
import ./batch/days { Day, Span, date_of }
import ./batch/outages { Outage }
import ./batch/plans { Plan }
import ./batch/schedule_files { ScheduleFile }

// Lists nightly batch runs in order, with the dates that each covers and the runs that it waits
// for.
type Command =
  | plan(schedule: cli.File, Period)        // list the runs of some nights
  | tonight(schedule: cli.File, Now)        // list the runs of the current business date
  | catch_up(schedule: cli.File, Downtime)  // list the runs from now until an outage is made up

data Period {
  from: Date,     // the first night
  through: Date,  // the last night
} where from <= through, "--from is after --through"

data Now {
  at: Moment?,  // the time to use in place of the clock's, as in 2027-02-02T01:30:00-05:00
}

data Downtime {
  since: Date,       // the first night that didn't go as planned
  done: List<Done>,  // the last date that a job covered, if it got further or less far
  at: Moment?,       // the time to use in place of the clock's
} where Set.of(done.map(entry => entry.job)).size == done.size, "--done names a job twice"

data Done { job: Text, last: Date }

Done is Shown {
  fn text(self) -> Text { "{@job}={@last}" }
}

Done is FromText {
  misfit = "must be a job and a date, such as claims=2027-01-08"

  // A job's name may have an = in it, but a date can't.
  fn read(text: Str) -> Done? {
    (job, date) = text.cut_last('=')
    if job.is_empty() { return none }
    Done { job, last: try Date.parse(try date) }
  }
}

Command is cli.Cli
Period is cli.Cli { from as "--from DATE", through as "--through DATE" }
Now is cli.Cli { at as "--at TIME" }

Downtime is cli.Cli {
  since as "--since DATE", done as "--done JOB=DATE", at as "--at TIME"
}

data NoBusinessDate {}

NoBusinessDate is Shown {
  fn text(self) -> Text { "the business date is outside the years 0 to 9999" }
}

fn make_plan(command: Command) -> Plan {
  match command {
    :plan(file, period) => {
      nights = Span { first: period.from.day_number(), last: period.through.day_number() }
      Plan(load(file).schedule, nights)
    }
    :tonight(file, now) => {
      loaded = load(file)
      tonight = business_date(loaded.clock, now.at)
      Plan(loaded.schedule, Span { first: tonight, last: tonight })
    }
    :catch_up(file, downtime) => {
      loaded = load(file)
      outages.catch_up(loaded.schedule, Outage {
        since: downtime.since.day_number(),
        tonight: business_date(loaded.clock, downtime.at),
        done: Map.of(downtime.done, entry => (entry.job, entry.last.day_number())),
      })
    }
  }
}

fn load(file: cli.File) -> ScheduleFile { schedule_files.parse(io.read_text(file.path())) }

fn business_date(clock: BusinessClock, at: Moment?) -> Day {
  clock.date_at(at else Clock.now()) else fail NoBusinessDate {}
}

fn print_plan(plan: Plan) {
  io.with_stdout(add => {
    for run in plan.runs() {
      lateness = if run.night == run.due { "" } else { " (due {date_of(run.due)})" }
      add("{date_of(run.night)} {plan.label(run)}{lateness}\n")
      for link in plan.waits_for(run) {
        add("  after {plan.label(link)} on {date_of(link.night)}\n")
      }
    }
  })
}

fn report(exit_code: u8, message: Str) -> u8 {
  io.report(exit_code, "nightly: {system.unquoted_line(message)}")
}

fn main() -> u8 {
  command = cli.read<Command>("nightly") catch e { return cli.report(e) }
  plan = make_plan(command) catch e {
    return report(if e is io.Error(_) { 2 } else { 1 }, "{e}")
  }

  print_plan(plan) catch e { return report(3, "the output is incomplete: {e}") }
  if command is :catch_up(_, _) {
    return report(0, "back on plan after the night of {date_of(plan.nights.last)}")
  }

  0
}
