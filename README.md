# Nightly Batch Business Dates

An insurer's nightly jobs follow different calendars. Premiums are collected on banking days, claims
are loaded every day, and the books close on a month's third workday. This program decides which jobs
run each night, which dates each run covers and which earlier runs it has to wait for, so that every
job covers every date exactly once. After an outage, it lists the catch-up runs in order.

It's a library with a small command. It starts no jobs itself, and all that it saves is a record of
the runs that have finished. Before you rely on it, read [its limits](#limits) and
[what's proved](#whats-proved-and-whats-tested).

## The words that it uses

- A **night** is one business date. It lasts from an hour that you choose until that hour on the next
  day. So if the date changes at 06:00, then 02:00 on Saturday is still Friday's night.
- A **run** is one job processing, or *covering*, a span of dates. Monday's premiums cover Saturday,
  Sunday and Monday.
- A run is **due** on the night when its job's rule asks for it, such as on every workday.
- A job's **suppliers** are the jobs that it needs. They have to cover a date before it does.
- A run is **held** if it's due, but its calendar is closed or a supplier hasn't covered its dates. It
  goes on the first workday on which it can, and never before it's due.

## Running a night

Build the command with `stet build`, which writes tmp/main. The examples on this page run as shown,
in order, from the project's top. They use `--at` to stand in for the clock, so leave that out in
real use.

A schedule describes the calendars and the jobs. In this one, `premiums` and `claims` are the
suppliers of `reserves`.

```console
$ cat examples/insurer.schedule
start 2027-01-01
date changes at 06:00 America/New_York

# This isn't a real bank's calendar. It's valid through 2027, but lists only January's holidays.
calendar banking
  workdays mon tue wed thu fri
  holidays 2027-01-01 2027-01-18  # repeat this line for more
  valid through 2027-12-31  # move this on when the next year's holidays are listed

job premiums
  follows banking
  runs every workday
  respects month ends

job claims
  runs daily

job reserves
  runs daily
  needs premiums claims

job close
  follows banking
  runs on workday 3
  covers through previous month
  needs premiums
```

**Begin a record,** just once. It takes every night before `--since` to have gone as planned. Here
the first night is Thursday, January 7.

```console
$ S=examples/insurer.schedule
$ tmp/main begin-record $S --record tmp/runs.txt --since 2027-01-07
```

**List tonight's runs.** A line has a run's night, its job and its dates, and the runs that it waits
for are below it. The lines are in an order in which they can be run.

```console
$ THURSDAY="--record tmp/runs.txt --at 2027-01-07T20:00:00-05:00"
$ tmp/main tonight $S $THURSDAY
2027-01-07 premiums 2027-01-07
2027-01-07 claims 2027-01-07
2027-01-07 reserves 2027-01-07
  after premiums 2027-01-07 on 2027-01-07
  after claims 2027-01-07 on 2027-01-07
```

**Report each run** when it has finished, by giving its line to `finished`. Then `status` shows that
nothing is left.

```console
$ tmp/main finished $S 2027-01-07 premiums 2027-01-07 $THURSDAY
$ tmp/main finished $S 2027-01-07 claims 2027-01-07 $THURSDAY
$ tmp/main finished $S 2027-01-07 reserves 2027-01-07 $THURSDAY
$ tmp/main status $S $THURSDAY
premiums up to date
claims up to date
reserves up to date
close up to date
```

The exit code is 1 if the schedule, the nights, the outage, the record or a run is refused, 2 for a
bad command line or a file that can't be read, and 3 if output was lost or the record can't be
saved. A closed pipe ends the command by SIGPIPE.

## When a night fails

On Friday the claims finish, but the premiums fail. On Saturday, `status` shows each job's next run,
and whether its calendar is `closed`, it `waits for` suppliers or it's `ready`. `tonight` lists just
what can run.

```console
$ FRIDAY="--record tmp/runs.txt --at 2027-01-08T20:00:00-05:00"
$ tmp/main finished $S 2027-01-08 claims 2027-01-08 $FRIDAY
$ SATURDAY="--record tmp/runs.txt --at 2027-01-09T20:00:00-05:00"
$ tmp/main status $S $SATURDAY
premiums 2027-01-08 (due 2027-01-08) closed
claims 2027-01-09 ready
reserves 2027-01-08 (due 2027-01-08) waits for premiums
close up to date
$ tmp/main tonight $S $SATURDAY
2027-01-09 claims 2027-01-09
```

The weekend's claims finish. On Monday the bank is open, and the missed runs are in the list. Their
`after` lines, or *links*, name the runs as they really go. `catch-up --record` would have shown this
on Saturday, since it lists every night until all the jobs are back on plan.

```console
$ MONDAY="--record tmp/runs.txt --at 2027-01-11T20:00:00-05:00"
$ tmp/main finished $S 2027-01-09 claims 2027-01-09 $MONDAY
$ tmp/main finished $S 2027-01-10 claims 2027-01-10 $MONDAY
$ tmp/main tonight $S $MONDAY | head -n 6
2027-01-11 premiums 2027-01-08 (due 2027-01-08)
2027-01-11 premiums 2027-01-09..2027-01-11
2027-01-11 claims 2027-01-11
2027-01-11 reserves 2027-01-08 (due 2027-01-08)
  after premiums 2027-01-08 on 2027-01-11
  after claims 2027-01-08 on 2027-01-08
$ tmp/main finished $S 2027-01-11 premiums 2027-01-08 $MONDAY
$ tmp/main finished $S 2027-01-11 premiums 2027-01-09..2027-01-11 $MONDAY
$ tmp/main finished $S 2027-01-11 claims 2027-01-11 $MONDAY
$ tmp/main finished $S 2027-01-11 reserves 2027-01-08..2027-01-11 $MONDAY
```

A run needn't be due or whole, and here four days of reserves were run by hand as one. `finished`
refuses a run if:
- its job is unknown, or it doesn't begin on that job's first uncovered date;
- its night is after tonight, before the job's previous run, or closed in its calendar;
- a date is after its night, or the record doesn't show every supplier covering it by then;
- it crosses a month end that the job respects.

A run that's already recorded, with the same night and dates, succeeds and changes nothing. So
repeat the command after a crash, or an exit with 3.

## Taking back a run

On Tuesday it turns out that Monday's claims read a bad file. `take-back` takes a job's last run, by
its exact night and dates. The reserves were worked out from those claims, so they have to go first.

```console
$ TUESDAY="--record tmp/runs.txt --at 2027-01-12T09:00:00-05:00"
$ tmp/main take-back $S 2027-01-11 claims 2027-01-11 $TUESDAY
nightly: claims 2027-01-11 on 2027-01-11 has supplied reserves, whose runs of those dates have to be taken back first
$ tmp/main take-back $S 2027-01-11 reserves 2027-01-08..2027-01-11 $TUESDAY
$ tmp/main take-back $S 2027-01-11 claims 2027-01-11 $TUESDAY
```

Those dates are owed again, like any missed run's, and may even be made again on the same night. The
old lines stay for the auditors.

```console
$ tmp/main status $S $TUESDAY
premiums 2027-01-12 ready
claims 2027-01-11 (due 2027-01-11) ready
reserves 2027-01-08 (due 2027-01-08) ready
close up to date
$ tmp/main finished $S 2027-01-12 claims 2027-01-11 $TUESDAY
$ tmp/main finished $S 2027-01-12 reserves 2027-01-08..2027-01-11 $TUESDAY
$ tail -n 4 tmp/runs.txt
# taken back: 2027-01-11 claims 2027-01-11
# taken back: 2027-01-11 reserves 2027-01-08..2027-01-11
2027-01-12 claims 2027-01-11
2027-01-12 reserves 2027-01-08..2027-01-11
```

`take-back` refuses:
- an unknown job, dates from before the record began, part of a run, or a run that isn't recorded;
- a run that isn't its job's last. Take back the later ones first;
- a run that has supplied another: a job that needs it has a recorded run with any of its dates, on
  the same night or later. Take that one back first.

After a crash, or an exit with 3, repeat the command. If it had worked, the run is refused, and an
earlier one is never taken back. That refusal only comes once the record is safely on disk, and until
then the command exits with 3.

## Planning without a record

`plan` lists the runs of any nights, as if every earlier night went as planned. Here the month end
splits Monday's premiums in two, and Saturday's reserves are held until Monday, when Saturday's
premiums are collected.

```console
$ tmp/main plan $S --from 2027-01-31 --through 2027-02-01 | head -n 7
2027-01-31 claims 2027-01-31
2027-02-01 premiums 2027-01-30..2027-01-31
2027-02-01 premiums 2027-02-01
2027-02-01 claims 2027-02-01
2027-02-01 reserves 2027-01-30 (due 2027-01-30)
  after premiums 2027-01-30..2027-01-31 on 2027-02-01
  after claims 2027-01-30 on 2027-01-30
```

Without `--record`, `tonight` does the same for the current night.

```console
$ tmp/main tonight $S --at 2027-01-10T02:00:00-05:00
2027-01-09 claims 2027-01-09
```

`catch-up` then takes the first night that didn't go as planned, and assumes that nothing has run
since. For a job that got further, or not as far, give the last date that it covered with `--done`.

```console
$ tmp/main catch-up $S --since 2027-01-08 --done claims=2027-01-08 --at 2027-01-09T20:00:00-05:00 > tmp/list.txt
nightly: back on plan after the night of 2027-01-11
$ head -n 4 tmp/list.txt
2027-01-09 claims 2027-01-09
2027-01-10 claims 2027-01-10
2027-01-11 premiums 2027-01-08 (due 2027-01-08)
2027-01-11 premiums 2027-01-09..2027-01-11
```

The list includes the ordinary runs of those nights. **Keep it, and follow it in place of `tonight`
until it's over.**

## The schedule file

Indentation is optional. Calendars and jobs can come in any order. A `#` that begins a word begins a
comment, and any other is part of its word. So `PAY#1` is a name, and `runs daily#note` is refused.
A job's name has to go on a command line, so it can't begin with a dash or have a NUL character.

| Line | Meaning |
|-|-|
| `start 2027-01-01` | At the top. The first date that every job covers |
| `date changes at 06:00 America/New_York` | At the top. Until this local time, it's still the night before |
| `calendar NAME` | Begins a calendar |
| `workdays mon tue wed thu fri` | The weekdays on which it's open |
| `holidays 2027-01-01 2027-01-18` | Dates on which it's closed. May be repeated |
| `valid through 2027-12-31` | Its last date, which has to be a month's last day. Optional |
| `job NAME` | Begins a job |
| `runs RULE` | When it's due: `daily`, `every workday`, `every mon thu`, `on day 15`, `on workday 3` or `on workday 1 from end` |
| `follows CALENDAR` | It only runs on that calendar's workdays. Without this, it can run on any night |
| `covers through same day` | Where a run's dates end, from the night that it's due. This is the default, and the others are `previous day` and `previous month` |
| `respects month ends` | A run that would cross a month end is split there |
| `needs JOB...` | These have to cover a date before this job does. May be repeated |

`plan`, `tonight` and `catch-up` are refused if their last night is after the last date of a
calendar that any job follows, due or not. A catch-up's last night is the one on which it would be
over. Up to that date, the line changes no answer. To renew a calendar, add its holidays and move
the date on.

```console
$ tmp/main tonight $S --at 2028-01-17T20:00:00-05:00
nightly: premiums follows a calendar that's only valid through 2027-12-31
```

## The record's file

Comments and blank lines are as in a schedule. A job with no line has covered nothing.

| Line | Meaning |
|-|-|
| `covered claims 2027-01-07` | Only as a job's first line. How far it had got before the record began. No run is linked to these dates |
| `2027-01-11 premiums 2027-01-09..2027-01-11` | A finished run's night, job and dates |
| `# taken back: 2027-01-11 claims 2027-01-11` | A run that was taken back. Like any comment, it changes no answer |

A line is refused, with its number, if it's malformed, skips or repeats a job's dates, or goes past
tonight. You can edit jobs and calendars: a removed job's lines are ignored, old runs aren't judged
again, and a job that's ahead of a new supplier waits for it. A new job begins at the schedule's
start, unless you give it a `covered` line.

**A rename looks just like removing one job and adding another.** So if the record has a line for a
job that isn't in the schedule, while a job of the schedule has no line, `tonight`, `catch-up` and
`status` list nothing and exit with 1. Comments don't count as lines. Either rename the old lines, or
give the new job a `covered` line, to the eve of the start if it owes every date. `finished` and
`take-back` aren't refused for this.

**A record that's empty, or doesn't end with a line break, may have been cut short.** Every command
that reads it exits with 1 and leaves it alone. Check it against what really ran, put back what's
missing, and end it with a line break.

## The library

To use it in another project, run `stet add DIR/src/batch insurer/batch` there, where DIR is this
project, and import its modules, as in `import insurer/batch/plans { Plan }`. src/batch/batch.stet
lists them, and examples/weekend.stet is a whole program that uses them. A date is a `Day`, which is
the number that `time.Date.day_number` gives.

| Call | Gives |
|-|-|
| `Schedule(start, jobs)`, `schedule_files.parse(text)` | A schedule, from values or from a file's text |
| `Plan(schedule, nights)` | The plan for some nights |
| `outages.catch_up(schedule, outage)` | The plan from tonight until an outage is made up |
| `records.begin(schedule, since)` | The entries that begin a record. An `Entry` is one line's worth, for you to store |
| `Record(schedule, tonight)`, `record.restore(entry)` | A record as of tonight, from your stored entries in order |
| `record.check_names()` | Fails with `records.MayBeRenamed` if a job may have been renamed. `backlog` doesn't check that, so call this first |
| `record.finish(run)` | True if the `FinishedRun` is new, so that you have to store its entry, and false for a retry |
| `record_files.parse(text, schedule, tonight)` | A record from a file's text. It fails with `CutShort` unless that ends with a line break |
| `record_files.text_of(entries)`, `record_files.append(edit text, entry)` | A new record's text, and a text with one more line. Adding a line would hide a cut, so call `parse` first |
| `record.take_back(run)` | The record without that run, so that you have to drop its stored entry |
| `record_files.mark_taken_back(edit text, run)` | The text with that run's line as a comment. It judges nothing, so call `take_back` first |
| `backlog.tonight(record)`, `backlog.catch_up(record)` | The plan of what's left tonight, or until it's all made up |
| `backlog.status(record)` | Each job's next run, and whether it's ready |
| `plan.runs()`, `plan.waits_for(run)` | A plan's runs in order, and the runs that one waits for |
| `BusinessClock.date_at(now)` | The business date at a moment |

To give a calendar its last date, write `Calendar { valid_through: MonthEnd(day) }`. `MonthEnd`
fails with `days.NotMonthEnd` for any other day of a month. A plan or a catch-up that would pass
that date fails with `schedules.CalendarExpired`, which has the earliest last date and a job that it
applies to.

## Limits

### What the record can't know
- **A job that's still running isn't protected.** The record only has runs that have finished. If
  claims are taken back and made again that night while reserves are still reading the bad ones,
  `finished` accepts those reserves.
- **A run is known only by its night, job and dates.** So once it's taken back, a late retry of
  `finished` records it again, and a late repeat of `take-back` takes back a rerun on the same night.
- **`begin-record` trusts `--since`,** even if it's after tonight. The runs of earlier nights are never
  listed, and `take-back` can't undo that.
- **A run that's recorded with a wrong clock stops every job.** If its night is still to come by the
  right clock, every command refuses the record for that line. Take the run back with the same wrong
  time in `--at`.

### Keeping the record's file
- **A hard link becomes a second record,** since `finished` and `take-back` replace the whole file. For
  the same reason, they need to write in the file's folder.
- **Only commands on one machine take turns.** An editor doesn't, and can lose a run, so edit the file
  only while neither `finished` nor `take-back` can run.
- **A cut between two lines isn't noticed,** so the runs after it are owed again.
- **Stored runs aren't checked against calendars, suppliers or month ends.** So a line that's written by
  hand can put a job ahead of its suppliers.

### The schedule, and edits to it
- **A schedule that's cut short is believed,** if what's left is well formed. A job that has lost its
  `needs` line waits for nothing, and if no jobs are left, `tonight` lists nothing and exits with 0.
- **A calendar has just the holidays that are listed, and without `valid through` it has no end.** Once
  its holidays run out, its jobs are planned on bank holidays, with no warning.
- **Swapped or reused names aren't noticed.** A job takes over whatever lines have its name. A run
  that's recorded under a renamed job's new name counts as its line too, and so hides the rename.
- **`take-back` goes by today's jobs and `needs`.** So a run can be taken back although it supplied a job
  that has since been removed, no longer needs it, or has those dates under `covered`.
- **Moving `start` may spoil a record.** A job's first line is refused if it's `covered` to before the
  eve of the new start, or if it's a run that doesn't begin on the new start.

### Without a record
- **The program doesn't know what has run.** If you ask for a catch-up again, as after a second outage,
  give a `--done` for each job that has run since `--since`, or its runs are listed again.
- **After a catch-up, a link still shows a run as it was first planned,** with all its dates even if it
  stopped partway. Match it by its job and last date, and not by its night.
- **An edit that changes a past night can repeat or skip dates.** Adding a job changes past nights, and a
  new holiday can: closing a month's last workday moves `on workday 1 from end` to the workday before.
  Go on with `catch-up`, and a `--done` for each job that the edit affects.

### Size and speed
- A job's name has no longest size, but Linux passes no argument of 128 KB or more, so a name that long
  can't be given to `finished`, `take-back` or `--done`.
- A plan is worked out from the schedule's start. For 1,000 jobs that have run for 20 years, tonight's
  takes about half a second and 300 MB.
- With a year's record of 1,000 daily jobs, each command takes about a tenth of a second.
  `begin-record` and `catch-up` also plan from the start, which adds about 0.3 seconds for every ten
  years.
- Checking a schedule takes time by the square of its jobs, which is about a second for 20,000.

## What's proved, and what's tested

In short, the three main rules are proved of every plan and catch-up that the library makes. Each
job's runs cover every date exactly once, a run never comes before the runs that supply its dates,
and a job that respects month ends never covers two months in one run. It's also proved that a record
in memory accepts no new run that breaks those rules, and that no date in it is listed again. Reading
and saving files are only tested, including what a crash leaves. So is the command, except where it's
named below.

The proofs go from a list of jobs to a plan's runs and links, for a schedule that stays the same.
They're about calls that return. Indexes and arithmetic that aren't proved safe are checked at run
time. An *ordinary plan* is one that assumes that every earlier night went as planned, as `plan` does.

**Proved of every schedule**
- It has just the jobs that it was given, unchanged. No two share a name, and each comes after the
  jobs that it needs.
- A calendar's workdays are just its weekdays, less its holidays. Months end where they should, and
  a job is due on just the nights that its `runs` rule gives.

**Proved of every plan, including a catch-up**
- From where a job begins to the last date that it reaches, its runs cover each date exactly once.
  A plan lists exactly the runs that fall on its nights, and none twice.
- No job stops short, and no run is held too long. On each of the plan's nights that its calendar is
  open, a job makes every run that's due and whose dates its suppliers have covered.
- A run is due on the first of its rule's nights on which `covers through` reaches its first date,
  and has all the dates that this reaches. If the job respects month ends, the run stops at one, so
  it never covers two months.
- A run is never on an earlier night, or earlier in the list, than a run that supplies its dates.
  It's linked to just the runs that supply them. A date has no link if it's under `covered`, or was
  done before a catch-up that has no record.
- A run goes on a workday of its calendar, no sooner than it's due, and covers no later date.
- None of its nights is after the last date of a calendar that a job follows.

**Proved of plans together**
- Ordinary plans begin each job at the start, and cover each date on the same night, whichever
  nights are asked for. So one plan followed by the next repeats no date and skips none.
- A catch-up begins each job the day after the last date that it covered, and puts nothing on a
  night that has passed.
- It's over on the first night that leaves every job just where the ordinary plan has it, or else
  when the year 9999 ends. Followed by the ordinary plan, it repeats no date and skips none, whether
  jobs were behind, ahead or partway through a run. That trusts `--since` and `--done` to be true.
- An outage is refused if it begins after tonight or leaves a job ahead of a supplier. So is a
  `--done` for an unknown job, or with a date after tonight or more than a day before the start.
- Just two other things refuse an outage or a plan: a calendar's last date, and running out of
  workdays. They never run out if every job may run on Friday, December 31, 9999. For other
  calendars, it's only tested that they don't run out before the end of 9999.

**Proved of a record in memory**
- A job's recorded runs cover each date exactly once, from where they begin to where they end, and
  none goes past tonight.
- `finish` accepts just a retry, or a run that breaks none of the rules listed above. It adds that
  run and touches no other, and its job is then ahead of no supplier. A retry or a refusal changes
  nothing.
- Tonight's plan and a catch-up begin each job just where the record leaves it, so they list no
  recorded date. They link a run to every recorded run that it needs, and all that's proved of every
  plan holds of them. The catch-up is over on the first night that leaves every job where the
  ordinary plan has it, or else when the year 9999 ends.
- `finish` accepts every run of tonight's plan, as new, in the order in which they're listed.
- `take_back` accepts a run just when it's its job's last and has supplied no other. It removes that
  run and touches nothing else, so recording a run and taking it back leaves the very same record. A
  refusal changes nothing. A repeat is refused, unless the same run has been recorded again.
- If a supplier had covered a recorded run's dates by that run's night, taking back another run
  never uncovers them.
- If one of the stored entries is for a job that isn't in the schedule, and a job of the schedule has
  none, `check_names` refuses the record. The command never plans from a record that fails that
  check. Getting the entries from the file's lines is only tested.

These go by the jobs and `needs` in today's schedule, and not by those that a run was made under.

**Proved of a calendar's last date (`valid through`)**
- A last date is a month's last day, and `MonthEnd` accepts every such day.
- It refuses a plan just when the plan's last night is after it. It refuses a catch-up only if no
  night up to that date would end it. The failure has the earliest last date, and a job whose
  calendar ends then.
- Ordinary plans cover each date on the same night, whatever the last dates are, or with none. All
  that's proved above of runs and links holds whatever they are, too.

**Proved of the business date**
- It's the last date that has begun, and it never goes backward, in any time zone.
- In the years 1 to 9998, a date begins the first time that the clocks show the hour of the change.
  When it begins if they skip that hour is only tested, in every built-in zone from 1800 to 2199.

**Only tested**
- A sound list of jobs is accepted, and a night's jobs are in the right order where neither needs the
  other. These are compared with a model that lives through each night of generated schedules and
  outages, as are the runs, the links and the night on which a catch-up is over.
- A plan or a catch-up that's accepted is the very same list with last dates as without them, run for
  run and link for link. That's compared on the same generated schedules and outages.
- No link is listed twice, and a link in a plan after a catch-up ends on the same date as a run that
  was really made. What's proved of links is about one plan's own runs.
- Reading a schedule is tested by examples, and by reading back generated schedules. That includes
  that a name is read whole, and that a job gets every supplier that its `needs` lines name.
- The record's file loses no accepted run, none is half recorded or half taken back, and none comes
  back once `take-back` has succeeded or refused its repeat. Simulations try a kill, a power loss and
  a failing disk at each file operation, and commands that run at once.
- A record that's cut inside a line is refused. Each command is given a cut at every such byte.
- Taking back marks the right line, and the text then reads as if it never had that run. That's tested
  by examples, and against a model of the record.
- Reading and writing the record's lines are tested by examples, and by reading back generated
  entries. So is what `restore` makes of each entry, including which it refuses or ignores.
- `check_names` names the right jobs and refuses no other record, and renaming a job's lines brings
  back the same lists. That's tested by examples, and on generated records.
- The models check where a new record has each job, each job's status, the order of links, and that
  tonight's plan is the catch-up's first night, on generated schedules and records.
- The command's arguments, output, messages and exit codes are tested by examples. Scripts run the
  built program on 1,000 jobs, on 10,000 years, with a full disk and with 60 commands at once on a
  year's record. They also record runs under odd names, use the library from another project, and
  run the examples on this page.

## Where the code is

| Path | What's there |
|-|-|
| src/batch/ | The library, with each module's tests beside it. Begin with batch.stet, which lists the modules |
| src/batch/models/ | Slow models of planning and of a record, and the tests that compare the library with them |
| src/main.stet, src/saved_record.stet | The command, and how it reads and saves the record |
| src/command_tests/ | The command's tests, with a file for each subject. Their shared helpers are in src/main.tests |
| test/ | Scripts that run the built program |

`stet prove --thorough` checks the proofs, and `stet test --thorough --scripts` runs every test.
