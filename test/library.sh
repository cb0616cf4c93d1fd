#!/bin/sh
# Uses the library as another project would: from a copy that `stet add` has made.
set -eu

project=$(cd "$(dirname "$0")/.." && pwd)
stet new user tool empty > /dev/null
cd user
stet add "$project/src/batch" insurer/batch

sed 's|^import /src/batch/|import insurer/batch/|' "$project/examples/weekend.stet" > src/main.stet
stet run src/main.stet > out
cat > expected <<'END'
premiums 2027-01-09..2027-01-11 (waits for 0)
reserves 2027-01-09 (waits for 1)
reserves 2027-01-10 (waits for 1)
reserves 2027-01-11 (waits for 1)
END
diff expected out

# The calls in README.md's table that need no record, with the types that they take, give or fail with.
cat > src/main.stet <<'END'
import time
import insurer/batch/calendars { Calendar }
import insurer/batch/clocks { BusinessClock }
import insurer/batch/days { Day, MonthEnd, NotMonthEnd, Span }
import insurer/batch/jobs { Cutoff, Job }
import insurer/batch/outages { Outage, OutageError }
import insurer/batch/plans { NoWorkdayLeft, Plan }
import insurer/batch/rules { Rule }
import insurer/batch/schedule_files { ParseError }
import insurer/batch/schedules { CalendarExpired, Schedule, ScheduleError }
import insurer/batch/tracks { Run }

fn main() {
  file = schedule_files.parse(
    "start 2027-01-01\ndate changes at 06:00 UTC\njob a\nruns daily\njob b\nruns daily\nneeds a"
  )
  clock: BusinessClock = file.clock
  now = time.parse("2027-01-10T02:00:00Z") else panic("that's a timestamp")
  tonight: Day = clock.date_at(now) else panic("that's in range")
  plan = outages.catch_up(file.schedule, Outage { since: tonight - 1, tonight })
  run: Run = plan.runs()[2]
  Console.print("{plan.label(run)} after {plan.label(plan.waits_for(run)[0])}")

  mondays = Calendar { weekdays: [:mon] }
  job = Job { name: "c", rule: Rule.daily, calendar: mondays, cutoff: Cutoff.same_day }
  end = Span { first: days.last_day, last: days.last_day }
  _ = schedule_files.parse("start soon") catch ParseError(e) { Console.print("{e}") }
  _ = Schedule(tonight, [job, job]) catch ScheduleError(e) { Console.print("{e}") }
  _ = Plan(Schedule(end.first, [job]), end) catch NoWorkdayLeft(e) { Console.print("{e}") }
  _ = outages.catch_up(file.schedule, Outage { since: tonight + 1, tonight }) catch OutageError(e) {
    Console.print("{e}")
  }

  lapsed = Calendar { valid_through: MonthEnd(tonight - 9) }
  ended = Schedule(tonight, [Job { ..job, calendar: lapsed }])
  _ = MonthEnd(tonight) catch NotMonthEnd(e) { Console.print("{e}") }
  _ = Plan(ended, end) catch CalendarExpired(e) { Console.print("{e}") }
  _ = outages.catch_up(ended, Outage { since: tonight, tonight }) catch CalendarExpired(e) {
    Console.print("{e.job} {days.date_of(e.last_date)} {lapsed == mondays}")
  }
}
END
stet run src/main.stet > out
cat > expected <<'END'
b 2027-01-08 after a 2027-01-08
line 1: soon isn't a date, as in 2027-01-31
there are two jobs named c
c has a run to make, but no workday left before the year 10000
the outage can't begin after tonight
2027-01-09 isn't the last day of a month
c follows a calendar that's only valid through 2026-12-31
c 2026-12-31 false
END
diff expected out

# The table's other calls, on a record that's made from values alone and from its text.
cat > src/main.stet <<'END'
import insurer/batch/backlog { JobStatus, NextRun, Readiness }
import insurer/batch/days { Span }
import insurer/batch/histories { History }
import insurer/batch/jobs { Job }
import insurer/batch/record_files { CutShort, ParseError, UnwritableName }
import insurer/batch/records { Entry, FinishedRun, MayBeRenamed, Record, RecordError }
import insurer/batch/schedules { Schedule }

fn main() {
  schedule = Schedule(0, [
    Job { name: "a", rule: :daily },
    Job { name: "b", rule: :daily, needs: ["a"] },
  ])

  var entries: List<Entry> = records.begin(schedule, 5), record = Record(schedule, 5), text = ""
  for entry in entries { record.restore(entry) }

  run = FinishedRun { night: 5, job: "a", dates: Span { first: 5, last: 5 } }
  _ = record.finish(FinishedRun { ..run, job: "c" }) catch RecordError(e) { Console.print("{e}") }
  if record.finish(run) { entries.push(:finished(run)) }

  status: JobStatus = backlog.status(record)[1]
  history: History = record.histories[0]
  ready = NextRun { dates: run.dates, due: 5, readiness: Readiness.ready }
  Console.print("{status.next == ready} {history.end} {backlog.catch_up(record).runs().size}")

  for entry in entries + [:covered("c d", 4)] {
    record_files.append(edit text, entry) catch UnwritableName(e) { Console.print("{e}") }
  }

  plan = backlog.tonight(record_files.parse(text, schedule, 5))
  Console.print("{plan.label(plan.runs()[0])} after {plan.label(plan.waits_for(plan.runs()[0])[0])}")
  _ = record_files.parse(text, schedule, 4) catch ParseError(e) { Console.print("{e}") }

  record.take_back(run)
  record_files.mark_taken_back(edit text, run)
  Console.print("{backlog.tonight(record).runs().size} {text.lines()[2]}")
  record.take_back(run) catch RecordError(e) { Console.print("{e}") }

  record.check_names()
  renamed = record_files.parse(text, Schedule(0, [Job { name: "c", rule: :daily }]), 5)
  renamed.check_names() catch MayBeRenamed(e) { Console.print("{e.old_job} {e.new_job}") }

  whole = record_files.text_of(entries)
  _ = record_files.parse(whole.trim_end(), schedule, 5) catch CutShort(e) { Console.print("{e}") }
}
END
stet run src/main.stet > out
cat > expected <<'END'
there's no job named c
true 6 1
a record's text can't hold the name `c d`
b 1970-01-06 after a 1970-01-06
line 3: 1970-01-06 is after tonight
2 # taken back: 1970-01-06 a 1970-01-06
a 1970-01-06 on 1970-01-06 isn't recorded, or has been taken back already
a c
the record may be cut short, and has to be checked and ended with a line break
END
diff expected out
