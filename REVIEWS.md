# Reviews

Both bugs below have since been fixed, as have gaps 4, 5 and 14.

## 2027-01-07, after `take-back` was added

### Bug: `finished` and `take-back` fail for a job whose name begins with a dash

With this schedule in the file `s`, in a folder that can be written:

    start 2027-01-08
    date changes at 06:00 UTC
    job -north
    runs daily

    $ NOW="--record runs.txt --at 2027-01-08T20:00:00Z"
    $ tmp/main begin-record s --record runs.txt --since 2027-01-08
    $ tmp/main tonight s $NOW
    2027-01-08 -north 2027-01-08
    $ tmp/main finished s 2027-01-08 -north 2027-01-08 $NOW
    nightly: can't save the record: "runs.txt": access is denied

- **The right answer** is to record the run and exit with 0. The schedule accepts the name, and by
  rule 12 of NOTES.md, what `tonight --record` lists can always be recorded.
- **The program** exits with 3, records nothing, and blames a file that it may write. README.md says
  to repeat the command after a 3, but it fails every time, so the run stays owed.
- `take-back` fails in the same way, with its arguments in the ticket's order. So does the name
  `--north`, but not `-1`. An unknown job such as `-claims` also exits with 3, where the ticket asks
  for 1 and the reason.
- Both commands work on the same file if `$NOW` comes before `s`.

### Gaps for the owner to decide

README.md or NOTES.md allows each of these, but each could hurt a user, and none gives a warning when
it happens. Dates are in 2027, and the jobs are those of examples/insurer.schedule.

1. **A late retry undoes a correction.** Record January 8's claims, take them back, and repeat the
   first `finished`. The bad run counts again, and is no longer owed. Likewise, a late repeat of
   `take-back` takes back a good rerun on the same night. Should a run have an id?
2. **A job that's still running isn't protected.** Say that reserves are reading January 8's bad
   claims, which are taken back and made again that night. `finished` then accepts those reserves.
   Should the record know when a run began?
3. **A supplier can be taken back from under a job that used it.** Record January 8's three runs,
   remove `reserves` from the schedule, take back the claims, and put `reserves` back. It's `up to
   date`, and never owes that date again. So is a job that has the date under `covered`. Should
   `take-back` warn of those?
4. **Renaming a job lists all its dates again.** Rename `premiums` to `collect` after January 8's
   run, and `tonight --record` lists January 1 to 8 to be collected a second time. Should lines of
   unknown jobs bring a warning?
5. **A record that another program cut short is believed.** An empty one owes every date from the
   start. If a last line's `2027-01-09..2027-01-11` is cut to `2027-01-09`, the 10th and 11th are
   owed again. Should an empty file or an unended line bring a warning?
6. **Without a record, a new holiday can skip a month.** A job `on workday 1 from end` has no run up
   to January 28. Close the 29th on that day, and its next run has January 29 to February 26. No
   list had January 1 to 28. Should a record be required?
7. **Without a record, a link can name a run that was never made.** A catch-up puts January 8's
   premiums on the 11th, but February's close is `after premiums 2027-01-08 on 2027-01-08`. A
   scheduler that waits for just that run would hang. A record cures this too.
8. **Holidays that aren't listed are workdays.** Without `valid through`, premiums are collected on
   December 25, 2028. The example is valid through 2027 but has only January's holidays, so it
   collects on Thanksgiving. Should the line be required, and the example filled in?

### What else was tried, and found nothing

- About 95,000 commands on 1,500 random schedules, compared with a separate model: `begin-record`,
  `finished`, `take-back`, `status`, and `tonight` and `catch-up` with a record. They had outages,
  partial runs, retries, months with no workday, edits to jobs, names such as `covered` and `P#1`,
  and records with CR LF, byte order marks, odd spaces and comments that look like runs.
- 15 rounds of 60 `finished` and `take-back` at once, some through a symbolic link, with 253 killed.
  No accepted change was lost. A power loss wasn't tried.
- Records that are missing, a folder, a pipe, a schedule, or have `tonight`'s links added to them.
- Skipped and repeated hours of the change, and nights before the start.
- Ten years' record of 1,000 jobs, a chain of 20,000 jobs, and 1,000 jobs that each need all before
  them. Each command took under a second.

## 2027-01-07, a second look at the same code

The bug above is still open, and has a quieter case. For a job named `-h` or `--help`, `finished` and
`take-back` print their usage, change nothing and exit with 0. Putting the options first doesn't
help, unless `--` follows them.

### Small bug: a record that can't be read is reported as a failed save

Here strace makes reads of the record fail, as a failing disk would:

    $ S=examples/insurer.schedule
    $ NOW="--record runs.txt --at 2027-01-08T20:00:00Z"
    $ BAD_DISK="strace -qq -o /dev/null -P $PWD/runs.txt -e inject=read:error=EIO"
    $ tmp/main begin-record $S --record runs.txt --since 2027-01-08
    $ $BAD_DISK tmp/main finished $S 2027-01-08 claims 2027-01-08 $NOW
    nightly: can't save the record: "runs.txt": the system reported an error

- **The right answer** is to exit with 2, which README.md and NOTES.md give for a record that can't
  be read. `status` does so with the same fault.
- **The program** exits with 3, after which README.md says to repeat the command. `take-back` does
  the same. Nothing is lost.

### More gaps for the owner to decide

Dates and jobs are as above.

9. **`begin-record` accepts nights that haven't happened.** Begin a record on January 8, before that
   night's runs, with `--since 2027-01-09`. Every job is `up to date`, and January 8 is never
   listed. `take-back` can't undo that. Should a `--since` after tonight bring a warning?
10. **An editor can lose an accepted run.** Open the record, let January 8's premiums finish, and
    save. They're listed to be collected again. README.md warns of this, but only an edit can give a
    new job its `covered` line. Should a command do that?
11. **A hard link becomes a second record.** After `ln runs.txt other`, premiums that are recorded in
    `runs.txt` are still owed in `other`. Should README.md say to use only symbolic links?
12. **A schedule that's cut short is believed.** With just the example's first 18 lines, Saturday's
    reserves are listed with no links, and `finished` accepts them ahead of both suppliers. With 8
    lines there are no jobs, and `tonight` lists nothing and exits with 0. Should that be refused?
13. **A line written by hand can put a job ahead of its suppliers.** Add `2027-01-08 reserves
    2027-01-08` before either has run. The reserves are `up to date`, and don't owe that date.
    Should `status` point that out?
14. **A repeated `take-back` doesn't make sure of the first.** If the last sync fails, it exits with
    3, with the line already marked. The repeat is refused, which README.md takes to mean that it
    had worked, but it syncs nothing, as a repeated `finished` does. So a power loss could still
    bring the bad run back, though that wasn't tried. Should the refusal sync too?
15. **One run with a wrong clock stops every job.** `finished` accepts the night 2028-01-08 if `--at`
    has that year too. Back in 2027, other jobs' `finished` is refused for that line, and so is its
    own `take-back`. Should a night after the real clock's bring a warning?

### What else was tried, and found nothing

- About 700,000 calls of `plan`, `tonight` and `catch-up` without a record, on 32,000 random
  schedules, compared line for line with a separate model. They had `--done` ahead, behind and
  partway, last dates, leap years, shuffled files, and names such as `job` and `x=2027-01-01`.
- Each file operation of `begin-record`, `finished`, `take-back` and `catch-up` was failed in five
  ways, and killed, in 1,158 runs. The record was always whole, and a repeat left it right.
- 1,000 `finished` at once on a year's record. All were kept, though the last waited a minute.
- 45 odd paths for the record, linked folders, closed outputs, a limit on a file's size, files
  joined to themselves, and `tonight` piped into `finished`.
- The second before and after the date changes, in 598 zones around 2024's clock changes, compared
  with Python. Only Moldova differed, probably since Python's zone data is older.
- 30,000 damaged schedules, and commands at the edges of the years 0 and 9999. None panicked.
- The library from another project, with every Unicode character in a job's name. Each name was
  written, read and taken back, or else refused for white space or a leading `#`.
- A 20-year outage of 1,000 jobs, 11,000 holidays, a job with 20,000 suppliers and a circle of
  100,000 jobs. None took over ten seconds, though those holidays took over 2 GB with 1,000 jobs.
