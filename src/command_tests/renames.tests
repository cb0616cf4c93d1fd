// Giving a job a fresh name never gets a recorded date listed again.
import server/scenarios { CommandResult, run_command, write_file }
import ../main {
  Past, Pasts, begun, daily_files, insurer, listing_verbs, may_be_renamed, on_friday, with_tool,
}

fn Past.has_line(self) -> Bool { self is not :nothing | :taken_back }

test "after a rename nothing is listed, but runs still finish and are taken back" with scenarios {
  with_tool(() => {
    write_file("s", insurer.replace("premiums", "collect"))
    write_file("runs", "{begun}2027-01-08 premiums 2027-01-08\n")
    listing = "{each(listing_verbs)} s {on_friday}"
    expect run_command(listing) == may_be_renamed("premiums", "collect")

    for verb in ["finished", "take-back"] {
      expect run_command("{verb} s 2027-01-08 claims 2027-01-08 {on_friday}") == CommandResult {}
      expect run_command(listing) == may_be_renamed("premiums", "collect")
    }
  })
}

test "a fresh name never changes which dates are listed" (pasts: Pasts, pick: u8) with scenarios {
  set_time_limit(120s)
  with_tool(() => {
    (schedule, record) = daily_files(pasts)
    command = "{each(listing_verbs)} s {on_friday}"
    write_file("s", schedule)
    write_file("runs", record)
    before = run_command(command)
    expect before.exit_code == 0

    at = Int(pick) % pasts.size
    name = "job{at}"
    same = CommandResult { ..before, stdout: before.stdout.replace(name, "fresh") }
    write_file("s", schedule.replace(name, "fresh"))
    if pasts[at].has_line() {
      new_job = pasts[..at].find_where(past => not past.has_line()).map(i => "job{i}") else "fresh"
      expect run_command(command) == may_be_renamed(name, new_job)
    } else {
      expect run_command(command) == same
    }

    write_file("runs", record.replace(name, "fresh"))
    expect run_command(command) == same
  })
}
