// What `finished` accepts, and how it changes the record.
import server/scenarios { CommandResult, read_file, run_command, write_file }
import ../main { begun, finish_friday, on_friday, refuses, with_tool }

test "finished adds one line, and a retry or a refusal adds none" with scenarios {
  with_tool(() => {
    write_file("runs", begun)
    expect run_command(finish_friday("claims", on_friday)) == CommandResult {}
    expect run_command(finish_friday("claims", on_friday)) == CommandResult {}
    expect run_command(finish_friday("reserves", on_friday)) == refuses(
      1,
      "the record doesn't show premiums covering 2027-01-08 by the night of 2027-01-08, "
        + "as reserves needs",
    )

    expect read_file("runs") == "{begun}2027-01-08 claims 2027-01-08\n"
  })
}

test "finished keeps the record's text as it is" with scenarios {
  with_tool(() => {
    for ending in ["", " # by hand", "\r\n# by hand\r"] {
      text = "\u{feff}covered claims 2027-01-07\r\n2027-01-08 claims 2027-01-08{ending}\n"
      write_file("runs", text)
      expect run_command(finish_friday("claims", on_friday)) == CommandResult {}
      expect read_file("runs") == text

      line = "2027-01-08 premiums 2027-01-01..2027-01-04"
      expect run_command("finished insurer {line} {on_friday}") == CommandResult {}
      expect read_file("runs") == "{text}{line}\n"
    }
  })
}

test "finished refuses a run across a month end that its job respects" with scenarios {
  with_tool(() => {
    write_file("runs", begun.replace("2027-01-07", "2027-01-29"))
    run = "2027-02-01 premiums 2027-01-30..2027-02-01"
    expect run_command("finished insurer {run} --record runs --at 2027-02-01T20:00:00-05:00")
      == refuses(1, "premiums respects month ends, but 2027-01-30..2027-02-01 crosses one")
  })
}
