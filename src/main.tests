// What the command's tests share. They're in command_tests/, which has a file for each subject, and
// they run the real main on a simulated machine.
import server/scenarios { CommandResult, write_file }

pub const insurer: [u8] = embed "../examples/insurer.schedule"

// Runs the scene on a machine that has the example's schedule in the file `insurer`.
pub fn with_tool(scene: fn()) {
  scenarios.run(main, autostart: false, () => {
    write_file("insurer", insurer)
    scene()
  })
}

pub fn prints(lines: Str) -> CommandResult { CommandResult { stdout: "{lines}\n" } }

pub fn refuses(exit_code: u8, message: Str) -> CommandResult {
  CommandResult { exit_code, stderr: "nightly: {message}\n" }
}

pub fn expires(last_date: Str) -> CommandResult {
  refuses(1, "premiums follows a calendar that's only valid through {last_date}")
}

pub fn may_be_renamed(old_job: Str, new_job: Str) -> CommandResult {
  refuses(
    1,
    "the record has a line for {old_job}, which isn't in the schedule, and none for {new_job}. "
      + "If a job was renamed, rename its old lines. Otherwise give the new job a `covered` line",
  )
}

// Writes the file `january`, which is the insurer with a calendar that ends then.
pub fn write_january() {
  write_file("january", insurer.replace("2027-12-31", "2027-01-31"))
}

// Writes the file `s`. `lines` end the banking calendar, from line 5 on, and `more` ends the file.
pub fn write_banking(lines: Str, more: Str = "") {
  write_file(
    "s",
    """
      start 2027-01-01
      date changes at 06:00 America/New_York
      calendar banking
        workdays mon tue wed thu fri
        {lines}
      job premiums
        follows banking
        runs every workday
        respects month ends
      job claims
        runs daily
      {more}
      """,
  )
}

// The options for the record in the file `runs`, on the evenings of January 8 and 9.
pub const on_friday = "--record runs --at 2027-01-08T20:00:00-05:00"
pub const on_saturday = "--record runs --at 2027-01-09T20:00:00-05:00"

// The commands for a job's run of January 8. `when` is `on_friday` or `on_saturday`.
pub fn finish_friday(job: Str, when: Str) -> Text {
  "finished insurer 2027-01-08 {job} 2027-01-08 {when}"
}

pub fn take_back_friday(job: Str, when: Str) -> Text {
  "take-back insurer 2027-01-08 {job} 2027-01-08 {when}"
}

pub const begin_on_friday = "begin-record insurer --record runs --since 2027-01-08"

// The insurer's record, as it's begun on Friday, January 8.
pub const begun = "covered premiums 2027-01-07\ncovered claims 2027-01-07\n"
  + "covered reserves 2027-01-07\ncovered close 2026-12-31\n"

pub const friday_runs =
  "2027-01-08 claims 2027-01-08  # from the first feed\n2027-01-08 premiums 2027-01-08\n"

pub fn write_friday_runs() { write_file("runs", "{begun}{friday_runs}") }

// What a record may have of a daily job named JOB that starts on January 6.
pub table Past    | lines: Str {
  nothing         | ""
  taken_back      | "# taken back: 2027-01-06 JOB 2027-01-06\n"
  covered_to_eve  | "covered JOB 2027-01-05\n"
  covered         | "covered JOB 2027-01-07\n"
  ran             | "2027-01-07 JOB 2027-01-06..2027-01-07\n"
  covered_and_ran | "covered JOB 2027-01-06\n2027-01-08 JOB 2027-01-07..2027-01-08\n"
}

pub type Pasts = List<Past> where 1 <= it.size <= 4

// Returns a schedule and its record, with jobs that are named job0, job1 and so on.
pub fn daily_files(pasts: Pasts) -> (Text, Text) {
  var schedule = "start 2027-01-06\ndate changes at 06:00 UTC\n", record = "# Begun by hand.\n"
  for i, past in pasts {
    schedule.add("job job{i}\nruns daily\n")
    record.add(past.lines.replace("JOB", "job{i}"))
  }

  (schedule, record)
}

pub const listing_verbs: List<Text> = ["tonight", "catch-up", "status"]

// Each command that reads a record, without its options. The defaults suit `daily_files([:ran])`.
pub fn record_readers(
  schedule: Str,
  to_finish: Str = "2027-01-08 job0 2027-01-08",
  to_take_back: Str = "2027-01-07 job0 2027-01-06..2027-01-07",
) -> List<Text> {
  listing_verbs.map(verb => "{verb} {schedule}")
    + ["finished {schedule} {to_finish}", "take-back {schedule} {to_take_back}"]
}
