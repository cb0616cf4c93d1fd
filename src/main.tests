// These tests run the real main on a simulated machine.
import tasks
import server/scenarios { CommandResult, main_host, read_file, run_command, write_file }

pub const insurer: [u8] = embed "../examples/insurer.schedule"

// Runs the scene on a machine that has the example's schedule in the file `insurer`.
pub fn with_tool(scene: fn()) {
  scenarios.run(main, autostart: false, () => {
    write_file("insurer", insurer)
    scene()
  })
}

pub fn prints(lines: Str) -> CommandResult { CommandResult { stdout: "{lines}\n" } }

pub fn refuses(exit_code: u8, message: Str) -> CommandResult {
  CommandResult { exit_code, stderr: "nightly: {message}\n" }
}

pub fn expires(last_date: Str) -> CommandResult {
  refuses(1, "premiums follows a calendar that's only valid through {last_date}")
}

pub fn may_be_renamed(old_job: Str, new_job: Str) -> CommandResult {
  refuses(
    1,
    "the record has a line for {old_job}, which isn't in the schedule, and none for {new_job}. "
      + "If a job was renamed, rename its old lines. Otherwise give the new job a `covered` line",
  )
}

// Writes the file `january`, which is the insurer with a calendar that ends then.
pub fn write_january() {
  write_file("january", insurer.replace("2027-12-31", "2027-01-31"))
}

// Writes the file `s`. `lines` end the banking calendar, from line 5 on, and `more` ends the file.
pub fn write_banking(lines: Str, more: Str = "") {
  write_file(
    "s",
    """
      start 2027-01-01
      date changes at 06:00 America/New_York
      calendar banking
        workdays mon tue wed thu fri
        {lines}
      job premiums
        follows banking
        runs every workday
        respects month ends
      job claims
        runs daily
      {more}
      """,
  )
}

// The options for the record in the file `runs`, on the evenings of January 8 and 9.
pub const on_friday = "--record runs --at 2027-01-08T20:00:00-05:00"
pub const on_saturday = "--record runs --at 2027-01-09T20:00:00-05:00"

pub fn finish_friday(job: Str) -> Text {
  "finished insurer 2027-01-08 {job} 2027-01-08 {on_friday}"
}

pub fn take_back_friday(job: Str) -> Text {
  "take-back january 2027-01-08 {job} 2027-01-08 {on_saturday}"
}

pub const begin_on_friday = "begin-record insurer --record runs --since 2027-01-08"

// The insurer's record, as it's begun on Friday, January 8.
pub const begun = "covered premiums 2027-01-07\ncovered claims 2027-01-07\n"
  + "covered reserves 2027-01-07\ncovered close 2026-12-31\n"

pub const friday_runs =
  "2027-01-08 claims 2027-01-08  # from the first feed\n2027-01-08 premiums 2027-01-08\n"

pub fn write_friday_runs() {
  write_january()
  write_file("runs", "{begun}{friday_runs}")
}

// What a record may have of a daily job named JOB that starts on January 6.
pub table Past    | lines: Str {
  nothing         | ""
  taken_back      | "# taken back: 2027-01-06 JOB 2027-01-06\n"
  covered_to_eve  | "covered JOB 2027-01-05\n"
  covered         | "covered JOB 2027-01-07\n"
  ran             | "2027-01-07 JOB 2027-01-06..2027-01-07\n"
  covered_and_ran | "covered JOB 2027-01-06\n2027-01-08 JOB 2027-01-07..2027-01-08\n"
}

pub type Pasts = List<Past> where 1 <= it.size <= 4

// Returns a schedule and its record, with jobs that are named job0, job1 and so on.
pub fn daily_files(pasts: Pasts) -> (Text, Text) {
  var schedule = "start 2027-01-06\ndate changes at 06:00 UTC\n", record = "# Begun by hand.\n"
  for i, past in pasts {
    schedule.add("job job{i}\nruns daily\n")
    record.add(past.lines.replace("JOB", "job{i}"))
  }

  (schedule, record)
}

// Each command that reads a record, for the schedule of `daily_files`.
pub const record_readers: List<Text> = [
  "tonight s",
  "catch-up s",
  "status s",
  "finished s 2027-01-08 job0 2027-01-08",
  "take-back s 2027-01-07 job0 2027-01-06..2027-01-07",
]

test "finished exits with 2 if it can't read, and with 3 if it can't save" with scenarios {
  with_tool(() => {
    expect run_command(finish_friday("claims")) == refuses(2, "\"runs\": no such file or folder")
    expect read_file("runs") is none

    write_file("runs", [0xff])
    expect run_command(finish_friday("claims")).exit_code == 2

    write_file("runs", begun)
    for run in ["soon claims 2027-01-08", "2027-01-08 claims 2027-01-08..2027-01-07"] {
      expect run_command("finished insurer {run} {on_friday}").exit_code == 2
    }

    main_host().edit_disk((edit disk) => disk.free_bytes = 0)
    full = run_command(finish_friday("claims"))
    expect full.exit_code == 3 and full.stderr.contains("can't save the record")
    expect read_file("runs") == begun
  })
}

test "two runs that finish at once take turns" with scenarios {
  with_tool(() => {
    write_file("runs", "{begun}2027-01-08 claims 2027-01-08\n")
    scenarios.check_concurrent(
      finish_friday("premiums"),
      each(
        finish_friday("premiums"),
        finish_friday("reserves"),
        "finished insurer 2027-01-08 close 2027-01-01 {on_friday}",
      ),
    )
  })
}

test "a run is recorded whole or not at all, whatever fails" with scenarios {
  with_tool(() => {
    write_file("runs", begun)
    scenarios.check_all_or_nothing(
      "finished insurer 2027-01-08 close 2027-01-01..2027-01-07 {on_friday}"
    )
  })
}

test "no accepted run is lost when several finish at once and the machine fails" with scenarios {
  with_tool(() => {
    write_file("runs", begun)
    runs: List<Text> = [
      "2027-01-08 premiums 2027-01-08",
      "2027-01-08 claims 2027-01-08",
      "2027-01-08 close 2027-01-01..2027-01-07",
    ]

    results =
      simulate(() => tasks.map(runs, run => run_command("finished insurer {run} {on_friday}")))
    scenarios.power_loss()

    text = read_file("runs") else panic("the record is never removed")
    expect text.starts_with(begun)
    added = text.trim_prefix(begun).lines()
    expect added.all(line => runs.has(line) and added.count(other => other == line) == 1)
    for i, result in results { expect result.exit_code != 0 or added.has(runs[i]) }
  })
}

test "a record is begun whole or not at all, whatever fails" with scenarios {
  with_tool(() => scenarios.check_all_or_nothing(begin_on_friday))
}

test "only one of two commands begins a record" with scenarios {
  with_tool(
    () => scenarios.check_concurrent(begin_on_friday, begin_on_friday.replace("-08", "-12"))
  )
}

test "each command refuses a bad line of the record, and exits with 2 if there's none"
    with scenarios {
  with_tool(() => {
    write_january()
    verb = each(
      "status january",
      "tonight january",
      "catch-up january",
      "finished january 2027-01-08 premiums 2027-01-08",
      "take-back january 2027-01-10 claims 2027-01-10",
    )
    command = "{verb} --record runs --at 2027-01-10T20:00:00-05:00"
    expect run_command(command) == refuses(2, "\"runs\": no such file or folder")

    text = "covered premiums 2027-01-07\ncovered claims 2027-01-07\ncovered reserves 2027-01-07\n"
      + "2027-01-08 claims 2027-01-08\n2027-01-10 claims 2027-01-10\n"
    write_file("runs", text)
    expect run_command(command)
      == refuses(1, "in the record, line 5: claims would skip 2027-01-09, its first uncovered date")
    expect read_file("runs") == text
  })
}

test "take-back exits with 2 if it can't read, and with 3 if it can't save" with scenarios {
  with_tool(() => {
    write_january()
    write_file("runs", [0xff])
    expect run_command(take_back_friday("claims")).exit_code == 2

    write_friday_runs()
    for run in ["soon claims 2027-01-08", "2027-01-08 claims 2027-01-08..", "2027-01-08 claims"] {
      expect run_command("take-back january {run} {on_saturday}").exit_code == 2
    }

    main_host().edit_disk((edit disk) => disk.free_bytes = 0)
    full = run_command(take_back_friday("claims"))
    expect full.exit_code == 3 and full.stderr.contains("can't save the record")
    expect read_file("runs") == "{begun}{friday_runs}"
  })
}

// The reserves need the claims, so only one of those two commands may succeed.
test "take-back takes turns with other changes" with scenarios {
  with_tool(() => {
    write_friday_runs()
    scenarios.check_concurrent(
      take_back_friday("claims"),
      each(
        take_back_friday("claims"),
        take_back_friday("premiums"),
        finish_friday("claims"),
        finish_friday("reserves"),
        "finished january 2027-01-09 claims 2027-01-09 {on_saturday}",
        "finished january 2027-01-08 close 2027-01-01 {on_saturday}",
      ),
    )
  })
}

test "a run is taken back whole or not at all, whatever fails" with scenarios {
  with_tool(() => {
    write_friday_runs()
    scenarios.check_all_or_nothing(take_back_friday("claims"))
  })
}

test "take-back loses no run that finishes at once, even if the machine fails" with scenarios {
  with_tool(() => {
    write_friday_runs()
    close = "2027-01-08 close 2027-01-01..2027-01-07"
    commands: List<Text> = [take_back_friday("claims"), "finished january {close} {on_saturday}"]
    results = simulate(() => tasks.map(commands, command => run_command(command)))
    scenarios.power_loss()

    // A command that failed may have done its work too, but only all of it.
    text = read_file("runs") else panic("the record is never removed")
    mark = if results[0].exit_code == 0 or text.contains("taken") { "# taken back: " } else { "" }
    added = if results[1].exit_code == 0 or text.contains(close) { "{close}\n" } else { "" }
    expect text == "{begun}{mark}{friday_runs}{added}"
  })
}

test "after a rename nothing is listed, but runs still finish and are taken back" with scenarios {
  with_tool(() => {
    write_file("s", insurer.replace("premiums", "collect"))
    write_file("runs", "{begun}2027-01-08 premiums 2027-01-08\n")
    listing = "{each("tonight", "catch-up", "status")} s {on_friday}"
    expect run_command(listing) == may_be_renamed("premiums", "collect")

    for verb in ["finished", "take-back"] {
      expect run_command("{verb} s 2027-01-08 claims 2027-01-08 {on_friday}") == CommandResult {}
      expect run_command(listing) == may_be_renamed("premiums", "collect")
    }
  })
}

fn Past.has_line(self) -> Bool { self is not :nothing | :taken_back }

test "a fresh name never changes which dates are listed" (pasts: Pasts, pick: u8) with scenarios {
  set_time_limit(120s)
  with_tool(() => {
    (schedule, record) = daily_files(pasts)
    command = "{each("tonight", "catch-up", "status")} s {on_friday}"
    write_file("s", schedule)
    write_file("runs", record)
    before = run_command(command)
    expect before.exit_code == 0

    at = Int(pick) % pasts.size
    name = "job{at}"
    same = CommandResult { ..before, stdout: before.stdout.replace(name, "fresh") }
    write_file("s", schedule.replace(name, "fresh"))
    if pasts[at].has_line() {
      new_job = pasts[..at].find_where(past => not past.has_line()).map(i => "job{i}") else "fresh"
      expect run_command(command) == may_be_renamed(name, new_job)
    } else {
      expect run_command(command) == same
    }

    write_file("runs", record.replace(name, "fresh"))
    expect run_command(command) == same
  })
}

fn cut_short() -> CommandResult {
  refuses(1, "the record may be cut short, and has to be checked and ended with a line break")
}

test "a record that's emptied, or has a span cut to its first date, is refused" with scenarios {
  with_tool(() => {
    write_file("runs", "")
    expect run_command("catch-up insurer {on_friday}") == cut_short()

    write_file("runs", "{begun}2027-01-08 premiums 2027-01-08\n2027-01-11 premiums 2027-01-09")
    verb = each("tonight insurer", "finished insurer 2027-01-11 premiums 2027-01-10..2027-01-11")
    expect run_command("{verb} --record runs --at 2027-01-11T20:00:00-05:00") == cut_short()
  })
}

test "every command refuses a cut at any byte inside a line, and leaves the file" with scenarios {
  with_tool(() => {
    (schedule, record) = daily_files([:ran, :covered, :taken_back])
    write_file("s", schedule)
    whole = "\u{feff}{record}# café 😀\r\n"
    command = "{each(record_readers)} {on_friday}"
    for size in 0..whole.size {
      cut = whole.bytes[..size]
      if cut.last() == '\n' { continue }
      write_file("runs", cut)
      expect run_command(command) == cut_short()
      expect scenarios.read_file_bytes("runs") == cut
    }

    write_file("runs", whole)
    expect run_command(command).exit_code == 0
  })
}

test "a repeat of take-back isn't refused while the disk can't be synced" with scenarios {
  with_tool(() => {
    write_friday_runs()
    scenarios.set_disk_fault(:error_after(1))
    for _ in 0..2 {
      expect run_command(take_back_friday("claims")).exit_code == 3
      expect read_file("runs") == "{begun}# taken back: {friday_runs}"
    }

    scenarios.set_disk_fault(:ok)
    expect run_command(take_back_friday("claims")).exit_code == 1
    scenarios.power_loss()
    expect read_file("runs") == "{begun}# taken back: {friday_runs}"
  })
}

test "once take-back has succeeded or been refused, no crash brings the run back" with scenarios {
  with_tool(() => {
    write_friday_runs()

    // The repeat gets another refusal if its job has been removed meanwhile.
    write_file("edited", "start 2027-01-01\ndate changes at 06:00 America/New_York")
    first = take_back_friday("claims")
    repeat = first.replace("january", each("january", "edited"))
    exit_codes = simulate(() => [first, repeat].map(command => run_command(command).exit_code))
    answered_from = read_file("runs")
    scenarios.power_loss()

    is_answered = exit_codes[1] is 0 | 1
    if is_answered { expect read_file("runs") == answered_from }
    if exit_codes[0] is 0 | 1 or (is_answered and repeat == first) {
      expect read_file("runs") == "{begun}# taken back: {friday_runs}"
    }
  })
}

test "finished and take-back exit with 2 if the disk fails as they read" with scenarios {
  with_tool(() => {
    write_friday_runs()
    command = each(finish_friday("reserves"), take_back_friday("claims"))

    // The first read is the schedule's. The third comes once it's the command's turn.
    faults = each(
      "error(Fs.read, 2, failed(other))",
      "error(Fs.read, 3, failed(other)), error(Fs.read, 4, failed(other))",
    )

    expect simulate(replay: faults, () => run_command(command))
      == refuses(2, "\"runs\": the system reported an error")
  })
}

test "every command answers a failed read of either file as status does" with scenarios {
  with_tool(() => {
    (schedule, record) = daily_files([:ran])
    write_file("s", schedule)
    write_file("runs", record)

    (call, path) = each((1, "s"), (2, "runs"))
    reason: system.FsError = each(:other, :denied, :missing, :too_many)
    command = "{each(record_readers)} {on_friday}"
    fault = "error(Fs.read, {call}, failed({reason.name}))"
    expect simulate(replay: fault, () => run_command(command))
      == refuses(2, "{io.Error { path, reason }}")
    expect read_file("runs") == record
  })
}
