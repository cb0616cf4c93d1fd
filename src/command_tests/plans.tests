// `plan` and `tonight`, without a record.
import time
import server/scenarios { run_command, write_file }
import ../main { prints, refuses, with_tool }

test "a plan shows each run's night, dates and links" with scenarios {
  with_tool(() => {
    expect run_command("plan insurer --from 2027-01-31 --through 2027-02-01") == prints("""
      2027-01-31 claims 2027-01-31
      2027-02-01 premiums 2027-01-30..2027-01-31
      2027-02-01 premiums 2027-02-01
      2027-02-01 claims 2027-02-01
      2027-02-01 reserves 2027-01-30 (due 2027-01-30)
        after premiums 2027-01-30..2027-01-31 on 2027-02-01
        after claims 2027-01-30 on 2027-01-30
      2027-02-01 reserves 2027-01-31 (due 2027-01-31)
        after premiums 2027-01-30..2027-01-31 on 2027-02-01
        after claims 2027-01-31 on 2027-01-31
      2027-02-01 reserves 2027-02-01
        after premiums 2027-02-01 on 2027-02-01
        after claims 2027-02-01 on 2027-02-01
      """)
  })
}

test "tonight lasts until the business date changes" with scenarios {
  with_tool(() => {
    expect run_command("tonight insurer --at 2027-01-10T05:59:00-05:00")
      == prints("2027-01-09 claims 2027-01-09")

    expect run_command("tonight insurer --at 2027-01-10T11:00:00Z")
      == prints("2027-01-10 claims 2027-01-10")
  })
}

test "without --at, tonight goes by the clock" with scenarios {
  with_tool(() => {
    write_file("daily", "start 1970-01-01\ndate changes at 00:00 UTC\njob a\nruns daily")
    today = time.date(Clock.now())
    expect run_command("tonight daily") == prints("{today} a {today}")
  })
}

test "a run that no workday is left for is refused, and not left out" with scenarios {
  with_tool(() => {
    write_file(
      "last",
      "start 9999-12-28\ndate changes at 00:00 UTC\ncalendar c\nworkdays mon\njob a\nruns daily\nfollows c",
    )
    expect run_command("plan last --from 9999-12-28 --through 9999-12-28")
      == refuses(1, "a has a run to make, but no workday left before the year 10000")
  })
}

test "in a short month, each monthly job is still due once" with scenarios {
  with_tool(() => {
    write_file(
      "s",
      """
        start 2027-02-01
        date changes at 06:00 America/New_York
        calendar banking
          workdays mon tue wed thu fri
          holidays 2027-02-15
        job billing
          follows banking
          runs on workday 1 from end
        job statements
          follows banking
          runs on day 31
          covers through previous day
        """,
    )

    expect run_command("plan s --from 2027-02-25 --through 2027-03-01") == prints("""
      2027-02-26 billing 2027-02-01..2027-02-26
      2027-03-01 statements 2027-02-01..2027-02-27 (due 2027-02-28)
      """)
  })
}

test "tonight doesn't go back when the clocks do" with scenarios {
  with_tool(() => {
    write_file(
      "s",
      "start 2027-02-01\ndate changes at 01:30 America/New_York\njob claims\nruns daily",
    )
    expect run_command("tonight s --at 2027-11-07T01:00:00-05:00")
      == prints("2027-11-07 claims 2027-11-07")
  })
}
