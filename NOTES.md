# Notes

## Rules that must always hold

### Plans and catch-ups
1. Each job's runs cover every date exactly once, weekends and holidays included. Neither a catch-up
   nor `finished` lets a job repeat a date or skip one.
2. A run never comes before the runs that supply its dates, and it's linked to just those runs. Its
   suppliers are all the jobs that its `needs` lines name, and a name is read whole. `finished` never
   lets a job get ahead of one.
3. A job that respects month ends never covers two months in one run.
4. No job runs on a night when its calendar is closed, or processes a date that is still to come.
5. No run is held longer than its suppliers and its calendar make it.
6. No plan or catch-up has a night after the last date of a calendar that a job follows. That date
   can only refuse an answer. It never moves, cuts or drops a run or a link.
7. The business date never goes backward, even when the clocks do.

### The record
8. What `tonight --record` lists can always be recorded in that order, for every name that a schedule
   file accepts, up to the command line's limit in README.md.
9. A recorded date is never listed to run again unless its run is taken back. Giving a job a fresh
   name, or cutting the record inside a line, never by itself gets one listed again.
10. Editing jobs or calendars never spoils a record, except that nothing is listed while the edit
    looks like a rename. Rules 2 to 4 judge a run when it's planned or recorded, and never again.
11. Only a job's last recorded run can be taken back, by its exact night and dates, and never from
    under a recorded run that it supplied.
12. Once a run is taken back, every answer is as if it had never been recorded. Its line stays where
    it is, behind `# taken back: `.
13. Even if many commands run at once or the machine crashes, no run is half recorded or half taken
    back. One that `finished` accepted stays recorded until it's taken back, and no crash brings it
    back once `take-back` has succeeded or its repeat has been refused.
14. A refusal lists nothing, and leaves the record as it was.

## Other rules that a user would notice

### When a run is due, and when it goes
- A monthly rule is due once in every month. If the month has too few days or workdays, it takes the
  nearest that there is, and if it has no workdays at all, its last day.
- A due night with no new dates to cover has no run.
- The parts of a run that a month end splits are due on the same night. There's no extra run on the
  month's last day.
- A run keeps its dates when a supplier, a closed day or an outage delays it, and is never cut short
  or merged with another. So a `daily` job on a banking calendar makes three runs on Monday. It isn't
  listed until the night on which it goes.
- A job's runs go in the order of their dates. Within a night, jobs go in the file's order, except
  that suppliers are moved ahead of the first job that needs them, in the order of its `needs`. A
  run's links go in the order of `needs`, and then of their dates.
- Dates run from the year 0 to 9999. A plan fails if a run that's due by its last night has no
  workday left in that time. So does a catch-up, also if the ordinary plan of its nights has one.

### The business date
- A business date begins on its own calendar date. With a change at 18:00, Monday lasts from Monday
  18:00 to Tuesday 18:00.
- If the clocks skip the hour of the change, the business date changes as they jump. The command's
  time zones are those built into it.
- `tonight` never lists the runs of a business date that the clocks skip, so they take a catch-up.
  That needs a jump of a whole day, and no built-in zone has had one since 2011.

### Catching up
- A catch-up ends for all jobs at once. A monthly job that's ahead of its plan keeps it going until
  that job's next run, even for weeks.
- For `--done`, a job that has done nothing is done to the eve of the start.

### A calendar's last date
- A calendar has at most one last date. Holidays after it are accepted.
- It stops neither `finished` nor `take-back`. `finished` judges a later night by the weekdays and
  holidays that the calendar has.

### The schedule file
- A job needs its own dates from each supplier, and no others, so needs in a circle are refused.
- A rule that counts workdays is refused in a file unless the job follows a calendar.

### Words and lines, in both files
- Words are separated by ASCII white space. A no-break space is part of its word, so a `#` after one
  doesn't begin a comment.
- Lines end with LF or CR LF. A comment that goes on past another kind of line break is refused,
  except in a record where it's `# taken back: ` and then a run's well-formed line.

### Reading a record
- A line goes past tonight if its night or any of its dates does. `covered` to the eve of the start
  covers no date, so it never does.
- A line that was written by hand may have a night before its dates, or before the job's last run.
  It's taken as it is. A job's previous run is the one on its last line.
- A removed job's lines still have to be well formed. `finished` and `take-back` refuse that job as
  unknown, even on a retry.

### Changing a record
- `begin-record` is refused if a plan of the night before `--since` is, and doesn't read the clock. A
  job that had done nothing is `covered` to the eve of the start, or has no line if that's before
  the year 0. If no job has a line, the record is one comment.
- `finished` adds its line at the end. `take-back` puts its mark before a line's indentation and
  after a byte order mark. Nothing else in the text changes.
- Each of the two waits as long as it takes for its turn, and says so on standard error after ten
  seconds.
- `take-back` syncs the record before it refuses a run for any reason, and exits with 3 if it can't.
  A refusal of the schedule or of the record's text syncs nothing, and says nothing of the run.

### Which refusal comes first
- A record that may be cut short is refused for that first, even if the cut is inside a comment, a
  character or a CR LF. Then comes a bad line, then a possible rename, and then a calendar's last
  date.
- The refusal for a possible rename names the first removed job in the record's order, and the first
  job with no line in a night's order.
- If tonight is already after a calendar's last date, a catch-up is refused for that, whatever else
  is wrong with the outage.

### The command line and exit codes
- If an option other than `--done` is given twice, the last one counts.
- A NIGHT or DATES that can't be read exits with 2. `2027-01-09..2027-01-09` is the same as
  `2027-01-09`.
- A JOB that begins with a dash exits with 2, even `-1` or one after `--`, unless it asks for help.
- A record that isn't UTF-8 exits with 2, unless it's only cut inside its last character.
- Saving reads the record again, to see that no editor has changed it. A disk error there is a failed
  save, and exits with 3. So may one that comes and goes after the record has been read whole.
