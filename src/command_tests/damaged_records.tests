// A record that has a bad line, or may be cut short, is refused and left alone.
import server/scenarios { CommandResult, read_file, run_command, write_file }
import ../main { begun, daily_files, on_friday, record_readers, refuses, with_tool, write_january }

fn cut_short() -> CommandResult {
  refuses(1, "the record may be cut short, and has to be checked and ended with a line break")
}

test "each command refuses a bad line of the record" with scenarios {
  with_tool(() => {
    write_january()
    verb = each(
      record_readers("january", "2027-01-08 premiums 2027-01-08", "2027-01-10 claims 2027-01-10")
    )
    command = "{verb} --record runs --at 2027-01-10T20:00:00-05:00"

    text = "covered premiums 2027-01-07\ncovered claims 2027-01-07\ncovered reserves 2027-01-07\n"
      + "2027-01-08 claims 2027-01-08\n2027-01-10 claims 2027-01-10\n"
    write_file("runs", text)
    expect run_command(command)
      == refuses(1, "in the record, line 5: claims would skip 2027-01-09, its first uncovered date")
    expect read_file("runs") == text
  })
}

test "a record that's emptied, or has a span cut to its first date, is refused" with scenarios {
  with_tool(() => {
    write_file("runs", "")
    expect run_command("catch-up insurer {on_friday}") == cut_short()

    write_file("runs", "{begun}2027-01-08 premiums 2027-01-08\n2027-01-11 premiums 2027-01-09")
    verb = each("tonight insurer", "finished insurer 2027-01-11 premiums 2027-01-10..2027-01-11")
    expect run_command("{verb} --record runs --at 2027-01-11T20:00:00-05:00") == cut_short()
  })
}

test "every command refuses a cut at any byte inside a line, and leaves the file" with scenarios {
  with_tool(() => {
    (schedule, record) = daily_files([:ran, :covered, :taken_back])
    write_file("s", schedule)
    whole = "\u{feff}{record}# café 😀\r\n"
    command = "{each(record_readers("s"))} {on_friday}"
    for size in 0..whole.size {
      cut = whole.bytes[..size]
      if cut.last() == '\n' { continue }
      write_file("runs", cut)
      expect run_command(command) == cut_short()
      expect scenarios.read_file_bytes("runs") == cut
    }

    write_file("runs", whole)
    expect run_command(command).exit_code == 0
  })
}
