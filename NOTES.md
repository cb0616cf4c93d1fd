# Notes

## Open questions about the spec
- Should a job's name have a longest size? Linux passes no argument of 128 KB or more, so a longer
  name can't be given to `finished`, against rule 12. The spec gives no limit, so it's accepted.

## Rules that must always hold
1. Each job's runs cover every date exactly once, weekends and holidays included.
2. A run never comes before the runs that supply its dates, and it's linked to just those runs.
3. A job that respects month ends never covers two months in one run.
4. No job runs on a night when its calendar is closed, or processes a date that is still to come.
5. No run is held longer than its suppliers and its calendar make it.
6. Catching up after an outage repeats no date and skips none, and keeps the rules above.
7. The business date never goes backward, even when the clocks do.
8. A name is read whole, and a job waits for every supplier that its `needs` lines name.
9. No plan or catch-up has a night after the last date of a calendar that a job follows.
10. A calendar's last date can only refuse an answer. It never moves, cuts or drops a run or a link.
11. `finished` never lets a job repeat or skip a date, or get ahead of a supplier.
12. What `tonight --record` lists can always be recorded in that order, for every name that a
    schedule file accepts. A recorded date is never listed to run again unless its run is taken back.
13. A run that `finished` accepted stays recorded until it's taken back, and none is half recorded or
    half taken back, even if many commands run at once or the machine crashes.
14. Editing jobs or calendars never spoils a record, except that nothing is listed while the edit
    looks like a rename. Rules 2 to 4 judge a run when it's planned or recorded, and never again.
15. A refusal lists nothing, and leaves the record as it was.
16. Only a job's last recorded run can be taken back, by its exact night and dates, and never from
    under a recorded run that it supplied.
17. Once a run is taken back, every answer is as if it had never been recorded. Its line stays where
    it is, behind `# taken back: `.
18. Giving a job a fresh name, or cutting the record inside a line, never by itself gets a recorded
    date listed again.
19. Once `take-back` has succeeded, or its repeat has been refused, no crash brings that run back.

## Other rules that a user would notice
- A run that's due before its supplier has run is held, and isn't cut short. It keeps its dates, and
  goes on the first workday of its own calendar on which its suppliers have run.
- The operator chooses where each job's runs end: on the night that one is due, the day before, or
  the end of the month before.
- A month end splits a run into two that are due on the same night. There's no extra run on the
  month's last day.
- A job needs its own dates from each supplier, and no others, so needs in a circle are refused.
- A run that's due on a closed day goes on the next workday, never the one before, and keeps its
  dates. So a `daily` job on a banking calendar makes three runs on Monday.
- A monthly rule is due once in every month. If the month has too few days or workdays, it takes the
  nearest that there is, and if it has no workdays at all, its last day.
- A due night with no new dates to cover has no run.
- A job's runs go in the order of their dates. Within a night, jobs go in the file's order, except
  that suppliers are moved ahead of the first job that needs them, in the order of its `needs`.
- A held run isn't listed until the night on which it goes.
- A rule that counts workdays is refused in a file unless the job follows a calendar.
- Words are separated by ASCII white space. A no-break space is part of its word, so a `#` after one
  doesn't begin a comment.
- Lines end with LF or CR LF. A comment that goes on past another kind of line break is refused,
  except in a record where it's `# taken back: ` and then a run's well-formed line.
- A calendar has just the holidays that are listed, so a year with none listed has none.
- A calendar may have one last date, which has to be a month's last day. Without one it has no end.
  Holidays after it are accepted, and a calendar that no job follows stops nothing.
- A plan is refused if its last night is after the last date of a calendar that a job follows, even
  if that job isn't due. So is a catch-up that would be over after it. The refusal gives the
  earliest such date, and names a job that follows that calendar.
- If tonight is already after such a date, a catch-up is refused for that, whatever else is wrong
  with the outage. A record is read first, though, so a bad line of it is reported first.
- A business date begins on its own calendar date. With a change at 18:00, Monday lasts from Monday
  18:00 to Tuesday 18:00.
- `tonight` never lists the runs of a business date that the clocks skip, so they take a catch-up.
  That needs a jump of a whole day, and no built-in zone has had one since 2011.
- If the clocks skip the hour of the change, the business date changes as they jump. If they repeat
  it, it changes the first time. The command's time zones are those built into it.
- If an option other than `--done` is given twice, the last one counts.
- A catch-up is refused if it begins after tonight, or if a job is said to have covered a date after
  tonight or one that its supplier hasn't. A job that has done nothing is done to the eve of the
  start. With a record, a job that's ahead of a supplier isn't refused, and waits for it.
- A catch-up run waits for a workday like any other. Missed runs aren't merged, so each has the
  dates that it would have had.
- A catch-up ends for all jobs at once. A monthly job that's ahead of its plan keeps it going until
  that job's next run, even for weeks.
- A catch-up only links a run to runs that were made before it if a record has them. Links go in the
  order of `needs`, and then of their dates.
- Without a record, links after a catch-up show runs as they were planned, and not as they went. A
  run that stopped partway is named by all its dates.
- Dates run from the year 0 to 9999. A plan fails if a run that's due by its last night has no
  workday left in that time. So does a catch-up, also if the ordinary plan of its nights has one.
- A record's line goes past tonight if its night or any of its dates does. `covered` to the eve of
  the start covers no date, so it never does.
- A line that was written by hand may have a night before its dates, or before the job's last run.
  It's taken as it is. A job's previous run is the one on its last line.
- A removed job's lines still have to be well formed. `finished` refuses that job even on a retry.
- The refusal for a possible rename names the first removed job in the record's order, and the first
  job with no line in a night's order. It comes after a bad line, and before a calendar's last date.
- `begin-record` doesn't read the clock. It's refused if a plan of the night before `--since` is. A
  job that had done nothing is `covered` to the eve of the start, or has no line if that's before
  the year 0. If no job has a line, the record is one comment.
- `finished` keeps the record's text as it is, and adds its line at the end.
- A record that may be cut short is refused for that before any bad line, even if the cut is inside
  a comment, a character or a CR LF.
- A NIGHT or DATES on the command line that can't be read exits with 2, as does a record that can't
  be read or, apart from such a cut, isn't UTF-8. `2027-01-09..2027-01-09` is the same as
  `2027-01-09`.
- A JOB that begins with a dash exits with 2, even `-1` or one after `--`, unless it asks for help.
- `finished` accepts a night after its calendar's last date, by the weekdays and holidays that the
  calendar has. A last date doesn't stop `take-back` either.
- A run has supplied another if that one's job needs it in today's schedule, they share a date, and
  the other went on the same night or later. So a job that got ahead of a new supplier on an earlier
  night, or under `covered`, doesn't stop the supplier's run from being taken back.
- `take-back` refuses a removed job as unknown. Its mark goes before a line's indentation and after a
  byte order mark, and nothing else in the text changes.
- Saving reads the record again, to see that no editor has changed it. A disk error there is a failed
  save, and exits with 3. So may one that comes and goes after the record has been read whole.
- `take-back` syncs the record before it refuses a run for any reason, and exits with 3 if it can't.
  A refusal of the schedule or of the record's text syncs nothing, and says nothing of the run.
- If `finished` or `take-back` exits with 3, the record has the whole change or none of it. Each
  waits as long as it takes for its turn, and says so on standard error after ten seconds.
