// No answer goes past the last date of a calendar that a job follows.
import server/scenarios { CommandResult, read_file, run_command, write_file }
import ../main { expires, prints, with_tool, write_banking, write_january }

test "a plan goes up to a calendar's last date, though runs are held past it" with scenarios {
  with_tool(() => {
    write_banking(
      "holidays 2027-01-01 2027-01-18 2027-02-15\nvalid through 2027-01-31\n"
        + "calendar old\nvalid through 2026-12-31\nworkdays mon",
      "job reserves\nruns daily\nneeds premiums claims",
    )

    expect run_command("plan s --from 2027-01-29 --through 2027-01-31") == prints("""
      2027-01-29 premiums 2027-01-29
      2027-01-29 claims 2027-01-29
      2027-01-29 reserves 2027-01-29
        after premiums 2027-01-29 on 2027-01-29
        after claims 2027-01-29 on 2027-01-29
      2027-01-30 claims 2027-01-30
      2027-01-31 claims 2027-01-31
      """)

    expect run_command("plan s --from 2027-01-29 --through 2027-02-01") == expires("2027-01-31")
  })
}

test "tonight is refused once the business date is past a calendar's last" with scenarios {
  with_tool(() => {
    write_banking("holidays 2027-01-01 2027-01-18\nvalid through 2027-12-31")
    expect run_command("tonight s --at 2028-01-01T05:59:00-05:00")
      == prints("2027-12-31 premiums 2027-12-31\n2027-12-31 claims 2027-12-31")

    expect run_command("tonight s --at 2028-01-01T06:00:00-05:00") == expires("2027-12-31")
    expect run_command("tonight insurer --at 2028-01-17T20:00:00-05:00") == expires("2027-12-31")
  })
}

test "a catch-up may be over on a calendar's last date, but not after it" with scenarios {
  with_tool(() => {
    command = "catch-up s --since 2027-05-28 --at 2027-05-29T20:00:00-04:00"
    write_banking("holidays 2027-01-01\nvalid through 2027-05-31")
    result = run_command(command)
    expect result.exit_code == 0
    expect result.stderr == "nightly: back on plan after the night of 2027-05-31\n"
    expect result.stdout.lines() == [
      "2027-05-29 claims 2027-05-28 (due 2027-05-28)",
      "2027-05-29 claims 2027-05-29",
      "2027-05-30 claims 2027-05-30",
      "2027-05-31 premiums 2027-05-28 (due 2027-05-28)",
      "2027-05-31 premiums 2027-05-29..2027-05-31",
      "2027-05-31 claims 2027-05-31",
    ]

    write_banking("holidays 2027-01-01 2027-05-31\nvalid through 2027-05-31")
    expect run_command(command) == expires("2027-05-31")
  })
}

const at_month_end = "covered premiums 2027-01-28\ncovered claims 2027-01-28\n"
  + "covered reserves 2027-01-27\n2027-01-29 claims 2027-01-29\n"

test "tonight is listed though a calendar ends before the catch-up would" with scenarios {
  with_tool(() => {
    write_january()
    write_file("runs", at_month_end)
    expect run_command("tonight january --record runs --at 2027-01-31T20:00:00-05:00") == prints("""
      2027-01-31 claims 2027-01-30 (due 2027-01-30)
      2027-01-31 claims 2027-01-31
      2027-01-31 reserves 2027-01-28 (due 2027-01-28)
      """)

    expect run_command("catch-up january --record runs --at 2027-01-31T20:00:00-05:00")
      == expires("2027-01-31")
    expect run_command("tonight january --record runs --at 2027-02-01T20:00:00-05:00")
      == expires("2027-01-31")
  })
}

test "a calendar's last date stops neither finished nor take-back" with scenarios {
  with_tool(() => {
    write_january()
    write_file("runs", at_month_end)
    night = each("2027-01-29", "2027-02-01")
    run = "{night} premiums 2027-01-29"
    for verb in ["finished", "take-back"] {
      expect run_command("{verb} january {run} --record runs --at {night}T20:00:00-05:00")
        == CommandResult {}
    }

    expect read_file("runs") == "{at_month_end}# taken back: {run}\n"
  })
}
