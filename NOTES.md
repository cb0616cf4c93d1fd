# Notes

## Open questions about the spec
- **What happens when a run is due before its supplier has run?** Say a daily job needs Saturday's
  premiums, which are collected on Monday. The run is held: it keeps its dates, and goes on the
  first workday of its own calendar on which its suppliers have run. It isn't cut short.
- **Which dates does the close on the third workday cover?** The spec doesn't say, so the operator
  chooses for each job: up to the night that it's due, the day before, or the end of the month
  before. No run covers a date that is still to come.
- **Where does a month end split a run?** Into two runs that are due on the same night. There's no
  extra run on the month's last day, since the bank may be closed then.
- **May a catch-up run go on a night when its calendar is closed?** No, for the same reason. Missed
  runs aren't merged either, so each has the dates that it would have had.
- **Can a job need other dates than its own, such as yesterday's?** No. It needs its own dates from
  each supplier, so jobs that need each other in a circle are refused.
- **Which way does an evening change of date go?** A business date always begins on its own calendar
  date. With a change at 18:00, Monday lasts from Monday 18:00 to Tuesday 18:00.
- **Should links after a catch-up show the runs as they really went?** They show them as planned. If
  January 8's premiums were caught up on the 11th, February's close still says `after premiums
  2027-01-08 on 2027-01-08`, and a run that stopped partway is named by all its dates. The order is
  safe, but a scheduler that waits for that very run would wait forever. The alternatives are to
  take a record of past runs, or to keep a catch-up going until no later run links into it.
- **Should a catch-up last for weeks because a monthly job is ahead of its plan?** It does, until
  that job's next run. The alternative is to end it for each job separately.
- **Should `tonight` list the runs of a business date that the clocks skip?** It doesn't, so they're
  missed unless the operator asks for a catch-up. It takes a jump of a whole day, as in Samoa in
  2011 with a change at 00:00, and no built-in zone has one since. The alternative is to list them
  with the next night's, when their calendar may be closed.
- **Should a plan be refused past the last year that has holidays listed?** It isn't, so a calendar
  that nobody has renewed is open on New Year's Day. The alternative is a last date for each one.

## Rules that must always hold
1. Each job's runs cover every date exactly once, weekends and holidays included.
2. A run never comes before the runs that supply its dates, and it's linked to just those runs.
3. A job that respects month ends never covers two months in one run.
4. No job runs on a night when its calendar is closed, or processes a date that is still to come.
5. No run is held longer than its suppliers and its calendar make it.
6. Catching up after an outage repeats no date and skips none, and keeps the rules above.
7. The business date never goes backward, even when the clocks do.
8. A name is read whole, and a job waits for every supplier that its `needs` lines name.

## Other rules that a user would notice
- A run that's due on a closed day goes on the next workday, never the one before, and keeps its
  dates. So a `daily` job on a banking calendar makes three runs on Monday.
- A monthly rule is due once in every month. If the month has too few days or workdays, it takes the
  nearest that there is, and if it has no workdays at all, its last day.
- A due night with no new dates to cover has no run.
- A job's runs go in the order of their dates. Within a night, jobs go in the file's order, except
  that suppliers are moved ahead of the first job that needs them, in the order of its `needs`.
- A held run isn't listed until the night on which it goes.
- A rule that counts workdays is refused in a file unless the job follows a calendar.
- Words are separated by ASCII white space. A no-break space is part of its word, so a `#` after one
  doesn't begin a comment.
- Lines end with LF or CR LF. A comment that goes on past another kind of line break is refused.
- A calendar has just the holidays that are listed, so a year with none listed has none.
- If the clocks skip the hour of the change, the business date changes as they jump. If they repeat
  it, it changes the first time. The command's time zones are those built into it.
- If an option other than `--done` is given twice, the last one counts.
- A catch-up is refused if it begins after tonight, or if a job is said to have covered a date after
  tonight or one that its supplier hasn't. A job that has done nothing is done to the eve of the start.
- A catch-up doesn't link a run to runs that were made before it.
- Dates run from the year 0 to 9999. A plan fails if a run that's due by its last night has no
  workday left in that time. So does a catch-up, also if the ordinary plan of its nights has one.
