// No change to the record is lost or half made, even if commands run at once or the machine fails.
import tasks
import server/scenarios { read_file, run_command, write_file }
import ../main {
  begin_on_friday, begun, finish_friday, friday_runs, on_friday, on_saturday, take_back_friday,
  with_tool, write_friday_runs,
}

test "only one of two commands begins a record" with scenarios {
  with_tool(
    () => scenarios.check_concurrent(begin_on_friday, begin_on_friday.replace("-08", "-12"))
  )
}

test "two runs that finish at once take turns" with scenarios {
  with_tool(() => {
    write_file("runs", "{begun}2027-01-08 claims 2027-01-08\n")
    scenarios.check_concurrent(
      finish_friday("premiums", on_friday),
      each(
        finish_friday("premiums", on_friday),
        finish_friday("reserves", on_friday),
        "finished insurer 2027-01-08 close 2027-01-01 {on_friday}",
      ),
    )
  })
}

// The reserves need the claims, so only one of those two commands may succeed.
test "take-back takes turns with other changes" with scenarios {
  with_tool(() => {
    write_friday_runs()
    scenarios.check_concurrent(
      take_back_friday("claims", on_saturday),
      each(
        take_back_friday("claims", on_saturday),
        take_back_friday("premiums", on_saturday),
        finish_friday("claims", on_friday),
        finish_friday("reserves", on_friday),
        "finished insurer 2027-01-09 claims 2027-01-09 {on_saturday}",
        "finished insurer 2027-01-08 close 2027-01-01 {on_saturday}",
      ),
    )
  })
}

test "a record is begun whole or not at all, whatever fails" with scenarios {
  with_tool(() => scenarios.check_all_or_nothing(begin_on_friday))
}

test "a run is recorded whole or not at all, whatever fails" with scenarios {
  with_tool(() => {
    write_file("runs", begun)
    scenarios.check_all_or_nothing(
      "finished insurer 2027-01-08 close 2027-01-01..2027-01-07 {on_friday}"
    )
  })
}

test "a run is taken back whole or not at all, whatever fails" with scenarios {
  with_tool(() => {
    write_friday_runs()
    scenarios.check_all_or_nothing(take_back_friday("claims", on_saturday))
  })
}

test "no accepted run is lost when several finish at once and the machine fails" with scenarios {
  with_tool(() => {
    write_file("runs", begun)
    runs: List<Text> = [
      "2027-01-08 premiums 2027-01-08",
      "2027-01-08 claims 2027-01-08",
      "2027-01-08 close 2027-01-01..2027-01-07",
    ]

    results =
      simulate(() => tasks.map(runs, run => run_command("finished insurer {run} {on_friday}")))
    scenarios.power_loss()

    text = read_file("runs") else panic("the record is never removed")
    expect text.starts_with(begun)
    added = text.trim_prefix(begun).lines()
    expect added.all(line => runs.has(line) and added.count(other => other == line) == 1)
    for i, result in results { expect result.exit_code != 0 or added.has(runs[i]) }
  })
}

test "take-back loses no run that finishes at once, even if the machine fails" with scenarios {
  with_tool(() => {
    write_friday_runs()
    close = "2027-01-08 close 2027-01-01..2027-01-07"
    commands: List<Text> = [
      take_back_friday("claims", on_saturday),
      "finished insurer {close} {on_saturday}",
    ]
    results = simulate(() => tasks.map(commands, command => run_command(command)))
    scenarios.power_loss()

    // A command that failed may have done its work too, but only all of it.
    text = read_file("runs") else panic("the record is never removed")
    mark = if results[0].exit_code == 0 or text.contains("taken") { "# taken back: " } else { "" }
    added = if results[1].exit_code == 0 or text.contains(close) { "{close}\n" } else { "" }
    expect text == "{begun}{mark}{friday_runs}{added}"
  })
}

test "a repeat of take-back isn't refused while the disk can't be synced" with scenarios {
  with_tool(() => {
    write_friday_runs()
    scenarios.set_disk_fault(:error_after(1))
    for _ in 0..2 {
      expect run_command(take_back_friday("claims", on_saturday)).exit_code == 3
      expect read_file("runs") == "{begun}# taken back: {friday_runs}"
    }

    scenarios.set_disk_fault(:ok)
    expect run_command(take_back_friday("claims", on_saturday)).exit_code == 1
    scenarios.power_loss()
    expect read_file("runs") == "{begun}# taken back: {friday_runs}"
  })
}

test "once take-back has succeeded or been refused, no crash brings the run back" with scenarios {
  with_tool(() => {
    write_friday_runs()

    // The repeat gets another refusal if its job has been removed meanwhile.
    write_file("edited", "start 2027-01-01\ndate changes at 06:00 America/New_York")
    first = take_back_friday("claims", on_saturday)
    repeat = first.replace("insurer", each("insurer", "edited"))
    exit_codes = simulate(() => [first, repeat].map(command => run_command(command).exit_code))
    answered_from = read_file("runs")
    scenarios.power_loss()

    is_answered = exit_codes[1] is 0 | 1
    if is_answered { expect read_file("runs") == answered_from }
    if exit_codes[0] is 0 | 1 or (is_answered and repeat == first) {
      expect read_file("runs") == "{begun}# taken back: {friday_runs}"
    }
  })
}
