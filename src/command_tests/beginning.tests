// What `begin-record` writes.
import server/scenarios { CommandResult, read_file, run_command, write_file }
import ../main { begin_on_friday, begun, refuses, with_tool }

test "begin-record writes a line for each job, and refuses an existing file" with scenarios {
  with_tool(() => {
    expect run_command(begin_on_friday) == CommandResult {}
    expect read_file("runs") == begun

    for text in [begun, ""] {
      write_file("runs", text)
      expect run_command(begin_on_friday)
        == refuses(1, "runs already exists, and a record is never begun over a file")
      expect read_file("runs") == text
    }
  })
}

test "a new record can be read, even if no job has a line in it" with scenarios {
  with_tool(() => {
    start = each("0000-01-01", "2027-01-08")
    write_file("s", "start {start}\ndate changes at 06:00 UTC\n{each("", "job a\nruns daily")}")
    expect run_command("begin-record s --record runs --since {start}") == CommandResult {}
    expect read_file("runs") is some(text) and text.ends_with("\n")

    tonight = "tonight s --at {start}T20:00:00Z"
    expect run_command("{tonight} --record runs")
      == CommandResult { stdout: run_command(tonight).stdout }
  })
}
