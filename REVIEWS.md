# Reviews

## 2027-01-07, after `take-back` was added

### Bug: `finished` and `take-back` fail for a job whose name begins with a dash

With this schedule in the file `s`, in a folder that can be written:

    start 2027-01-08
    date changes at 06:00 UTC
    job -north
    runs daily

    $ NOW="--record runs.txt --at 2027-01-08T20:00:00Z"
    $ tmp/main begin-record s --record runs.txt --since 2027-01-08
    $ tmp/main tonight s $NOW
    2027-01-08 -north 2027-01-08
    $ tmp/main finished s 2027-01-08 -north 2027-01-08 $NOW
    nightly: can't save the record: "runs.txt": access is denied

- **The right answer** is to record the run and exit with 0. The schedule accepts the name, and by
  rule 12 of NOTES.md, what `tonight --record` lists can always be recorded.
- **The program** exits with 3, records nothing, and blames a file that it may write. README.md says
  to repeat the command after a 3, but it fails every time, so the run stays owed.
- `take-back` fails in the same way, with its arguments in the ticket's order. So does the name
  `--north`, but not `-1`. An unknown job such as `-claims` also exits with 3, where the ticket asks
  for 1 and the reason.
- Both commands work on the same file if `$NOW` comes before `s`.

### Gaps for the owner to decide

README.md or NOTES.md allows each of these, but each could hurt a user, and none gives a warning when
it happens. Dates are in 2027, and the jobs are those of examples/insurer.schedule.

1. **A late retry undoes a correction.** Record January 8's claims, take them back, and repeat the
   first `finished`. The bad run counts again, and is no longer owed. Likewise, a late repeat of
   `take-back` takes back a good rerun on the same night. Should a run have an id?
2. **A job that's still running isn't protected.** Say that reserves are reading January 8's bad
   claims, which are taken back and made again that night. `finished` then accepts those reserves.
   Should the record know when a run began?
3. **A supplier can be taken back from under a job that used it.** Record January 8's three runs,
   remove `reserves` from the schedule, take back the claims, and put `reserves` back. It's `up to
   date`, and never owes that date again. So is a job that has the date under `covered`. Should
   `take-back` warn of those?
4. **Renaming a job lists all its dates again.** Rename `premiums` to `collect` after January 8's
   run, and `tonight --record` lists January 1 to 8 to be collected a second time. Should lines of
   unknown jobs bring a warning?
5. **A record that another program cut short is believed.** An empty one owes every date from the
   start. If a last line's `2027-01-09..2027-01-11` is cut to `2027-01-09`, the 10th and 11th are
   owed again. Should an empty file or an unended line bring a warning?
6. **Without a record, a new holiday can skip a month.** A job `on workday 1 from end` has no run up
   to January 28. Close the 29th on that day, and its next run has January 29 to February 26. No
   list had January 1 to 28. Should a record be required?
7. **Without a record, a link can name a run that was never made.** A catch-up puts January 8's
   premiums on the 11th, but February's close is `after premiums 2027-01-08 on 2027-01-08`. A
   scheduler that waits for just that run would hang. A record cures this too.
8. **Holidays that aren't listed are workdays.** Without `valid through`, premiums are collected on
   December 25, 2028. The example is valid through 2027 but has only January's holidays, so it
   collects on Thanksgiving. Should the line be required, and the example filled in?

### What else was tried, and found nothing

- About 95,000 commands on 1,500 random schedules, compared with a separate model: `begin-record`,
  `finished`, `take-back`, `status`, and `tonight` and `catch-up` with a record. They had outages,
  partial runs, retries, months with no workday, edits to jobs, names such as `covered` and `P#1`,
  and records with CR LF, byte order marks, odd spaces and comments that look like runs.
- 15 rounds of 60 `finished` and `take-back` at once, some through a symbolic link, with 253 killed.
  No accepted change was lost. A power loss wasn't tried.
- Records that are missing, a folder, a pipe, a schedule, or have `tonight`'s links added to them.
- Skipped and repeated hours of the change, and nights before the start.
- Ten years' record of 1,000 jobs, a chain of 20,000 jobs, and 1,000 jobs that each need all before
  them. Each command took under a second.
