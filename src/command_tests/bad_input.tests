// A schedule or a command line that's refused.
import server/scenarios { run_command, write_file }
import ../main { begun, on_saturday, refuses, with_tool, write_banking, write_friday_runs }

test "a bad schedule exits with 1, and a bad command line or file with 2" with scenarios {
  with_tool(() => {
    write_file("bad", "start soon")
    expect run_command("tonight bad") == refuses(1, "line 1: soon isn't a date, as in 2027-01-31")
    expect run_command("tonight insurer --at 0000-01-01T00:00:00Z")
      == refuses(1, "the business date is outside the years 0 to 9999")

    expect run_command("tonight x") == refuses(2, "\"x\": no such file or folder")
    backward = run_command("plan insurer --from 2027-01-02 --through 2027-01-01")
    expect backward.exit_code == 2 and backward.stderr.contains("--from is after --through")
  })
}

test "a wrong date in a calendar exits with 1, and gives its line" with scenarios {
  with_tool(() => {
    write_banking("holidays 2027-01-01\nvalid through 2028-02-28")
    expect run_command("plan s --from 2027-01-04 --through 2027-01-04")
      == refuses(1, "line 6: 2028-02-28 isn't the last day of a month")

    write_banking("holidays 2027-01-01#note 2027-01-18")
    expect run_command("plan s --from 2027-01-18 --through 2027-01-18")
      == refuses(1, "line 5: 2027-01-01#note isn't a date, as in 2027-01-31")
  })
}

test "needs that go in a circle exit with 1" with scenarios {
  with_tool(() => {
    write_file(
      "s",
      "start 2027-02-01\ndate changes at 06:00 America/New_York\n"
        + "job ledger\nruns daily\nneeds reserves\njob reserves\nruns daily\nneeds ledger",
    )
    expect run_command("plan s --from 2027-02-01 --through 2027-02-01")
      == refuses(1, "the needs go in a circle: ledger needs reserves needs ledger")
  })
}

test "a catch-up goes by a record or by an outage, and not by both" with scenarios {
  with_tool(() => {
    write_file("runs", begun)
    for option in ["--since 2027-01-08", "--done claims=2027-01-08"] {
      expect run_command("catch-up insurer {on_saturday} {option}")
        == refuses(2, "--record can't go with --since or --done (see --help)")
    }

    expect run_command("catch-up insurer") == refuses(2, "--since is needed (see --help)")
  })
}

test "finished and take-back exit with 2 for a night or dates that can't be read" with scenarios {
  with_tool(() => {
    write_friday_runs()
    run = each(
      "soon claims 2027-01-08",
      "2027-01-08 claims 2027-01-08..2027-01-07",
      "2027-01-08 claims 2027-01-08..",
      "2027-01-08 claims",
    )

    expect run_command("{each("finished", "take-back")} insurer {run} {on_saturday}").exit_code == 2
  })
}
