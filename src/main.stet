// The command that drives the library in batch/. Only this module uses files or the clock.
part saved_record

import cli
import io
import system
import time { Date }
import ./batch/backlog { JobStatus }
import ./batch/clocks { BusinessClock }
import ./batch/days { Day, Span, date_of }
import ./batch/outages { Outage }
import ./batch/plans { Plan }
import ./batch/record_files
import ./batch/records { FinishedRun, Record, RecordError }
import ./batch/schedule_files { ScheduleFile }

// No command lists runs from a record in which a job may have been renamed.
claim before backlog.tonight(record) { not record.looks_renamed() }
claim before backlog.catch_up(record) { not record.looks_renamed() }
claim before backlog.status(record) { not record.looks_renamed() }

// Lists nightly batch runs in order, with the dates that each covers and the runs that it waits
// for.
type Command =
  | plan(schedule: cli.File, Period)  // list the runs of some nights
  | tonight(schedule: cli.File, Now)  // list the runs of the current business date
  | catch_up(schedule: cli.File, Downtime)  // list the runs from now until an outage is made up
  | begin_record(schedule: cli.File, NewRecord)  // create a record of the runs that have finished
  // add a run that has finished to the record
  | finished(schedule: cli.File, night: Date, job: JobOperand, dates: Span, RecordNow)
  // take back a job's last recorded run, so that it can be made again
  | take_back(schedule: cli.File, night: Date, job: JobOperand, dates: Span, RecordNow)
  | status(schedule: cli.File, RecordNow)  // say what each job has to run next, and if it can

type JobOperand = Text where not it.starts_with("-"), "can't begin with a dash"

data Period {
  from: Date,     // the first night
  through: Date,  // the last night
} where from <= through, "--from is after --through"

data Now {
  record: cli.File?,  // list just what this record leaves to run
  at: Moment?,        // the time to use in place of the clock's, as in 2027-02-02T01:30:00-05:00
}

data NewRecord {
  record: cli.File,  // the file to create
  since: Date,       // every night before this one went as planned
}

data RecordNow {
  record: cli.File,  // the record of the runs that have finished
  at: Moment?,       // the time to use in place of the clock's
}

data Downtime {
  since: Date?,       // the first night that didn't go as planned
  done: List<Done>,   // the last date that a job covered, if it got further or less far
  record: cli.File?,  // the record to go by, in place of --since and --done
  at: Moment?,        // the time to use in place of the clock's
}
  where since is not none or record is not none, "--since is needed",
    record is none or (since is none and done.is_empty()),
    "--record can't go with --since or --done",
    Set.of(done.map(entry => entry.job)).size == done.size, "--done names a job twice"

data Done { job: Text, last: Date }

Done is Shown {
  fn text(self) -> Text { "{@job}={@last}" }
}

Done is FromText {
  misfit = "must be a job and a date, such as claims=2027-01-08"

  // A job's name may have an = in it, but a date can't.
  fn read(text: Str) -> Done? {
    (job, date) = text.cut_last('=')
    if job.is_empty() { return none }
    Done { job: as_typed(job), last: try Date.parse(try date) }
  }
}

// A few private-use characters are escaped in an argument, but not in the schedule's names.
fn as_typed(argument: Str) -> Text { system.raw_name_bytes(argument).into_text() else argument }

Command is cli.Cli
Period is cli.Cli { from as "--from DATE", through as "--through DATE" }
Now is cli.Cli { record as "--record FILE", at as "--at TIME" }
NewRecord is cli.Cli { record as "--record FILE", since as "--since DATE" }
RecordNow is cli.Cli { record as "--record FILE", at as "--at TIME" }

Downtime is cli.Cli {
  since as "--since DATE", done as "--done JOB=DATE", at as "--at TIME"
}

data NoBusinessDate {}

NoBusinessDate is Shown {
  fn text(self) -> Text { "the business date is outside the years 0 to 9999" }
}

type WriteError = output(io.Error) | record(io.Error)

WriteError is Shown {
  fn text(self) -> Text {
    match self {
      :output(cause) => "the output is incomplete: {cause}"
      :record(cause) => "can't save the record: {cause}"
    }
  }
}

fn carry_out(command: Command) {
  match command {
    :plan(file, period) => {
      nights = Span { first: period.from.day_number(), last: period.through.day_number() }
      print_plan(Plan(load_schedule(file).schedule, nights))
    }
    :tonight(file, now) => print_plan(plan_tonight(load_schedule(file), now))
    :catch_up(file, downtime) => {
      plan = plan_catch_up(load_schedule(file), downtime)
      print_plan(plan)
      print_message("back on plan after the night of {date_of(plan.nights.last)}")
    }
    :status(file, options) =>
      print_status(load_record_to_list(load_schedule(file), options.record, options.at))
    :begin_record(file, options) => begin_record(load_schedule(file), options)
    :finished(file, night, job, dates, options) => {
      run = FinishedRun { night: night.day_number(), job: as_typed(job), dates }
      finish_run(load_schedule(file), run, options)
    }
    :take_back(file, night, job, dates, options) => {
      run = FinishedRun { night: night.day_number(), job: as_typed(job), dates }
      take_back_run(load_schedule(file), run, options)
    }
  }
}

fn plan_tonight(loaded: ScheduleFile, now: Now) -> Plan {
  if now.record is some(file) {
    return backlog.tonight(load_record_to_list(loaded, file, now.at))
  }

  tonight = business_date(loaded.clock, now.at)
  Plan(loaded.schedule, Span { first: tonight, last: tonight })
}

fn plan_catch_up(loaded: ScheduleFile, downtime: Downtime) -> Plan {
  if downtime.record is some(file) {
    return backlog.catch_up(load_record_to_list(loaded, file, downtime.at))
  }

  since = downtime.since else panic("Downtime has either --since or --record")
  outages.catch_up(loaded.schedule, Outage {
    since: since.day_number(),
    tonight: business_date(loaded.clock, downtime.at),
    done: Map.of(downtime.done, entry => (entry.job, entry.last.day_number())),
  })
}

fn load_schedule(file: cli.File) -> ScheduleFile { schedule_files.parse(io.read_text(file.path())) }

fn business_date(clock: BusinessClock, at: Moment?) -> Day {
  clock.date_at(at else Clock.now()) else fail NoBusinessDate {}
}

fn print_plan(plan: Plan) {
  io.with_stdout(add => {
    for run in plan.runs() {
      add("{date_of(run.night)} {plan.label(run)}{lateness(run.due, run.night)}\n")
      for link in plan.waits_for(run) {
        add("  after {plan.label(link)} on {date_of(link.night)}\n")
      }
    }
  }) catch e {
    fail WriteError.output(e)
  }
}

fn print_status(record: Record) {
  print_lines(backlog.status(record).map(status => status_line(status, record.tonight)))
}

fn print_lines(lines: [Text]) {
  io.with_stdout(add => for line in lines { add("{line}\n") }) catch e { fail WriteError.output(e) }
}

fn status_line(status: JobStatus, tonight: Day) -> Text {
  next = status.next else return "{status.job} up to date"
  readiness = match next.readiness {
    :closed => "closed"
    :waits_for(suppliers) => "waits for {suppliers.join(" ")}"
    :ready => "ready"
  }

  "{status.job} {next.dates}{lateness(next.due, tonight)} {readiness}"
}

fn lateness(due: Day, night: Day) -> Text {
  if night == due { "" } else { " (due {date_of(due)})" }
}

// Messages go to standard error, so that they can't be taken for runs.
fn print_message(message: Str) { Log.line("nightly: {system.unquoted_line(message)}") }

// This prints the help itself, so that losing it is reported like any other lost output.
fn read_and_carry_out() {
  command = cli.read<Command>("nightly", prints_help: false) catch e {
    if e.reason is not :help { fail e }
    return print_lines(e.help.map(line => "{line}"))
  }

  carry_out(command)
}

fn main() -> u8 {
  read_and_carry_out() catch e {
    exit_code: u8 = match e {
      cli.Error(mistake) => return cli.report(mistake)
      io.Error(_) => 2
      WriteError(_) => 3
      else => 1
    }

    print_message("{e}")
    return exit_code
  }

  0
}
