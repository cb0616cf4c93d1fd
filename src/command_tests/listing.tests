// What `tonight`, `catch-up` and `status` list from a record.
import server/scenarios { CommandResult, run_command, write_file }
import ../main {
  expires, may_be_renamed, on_friday, on_saturday, prints, with_tool, write_banking, write_january,
}

// On Friday the premiums fail, and only the claims finish.
fn fail_on_friday() {
  write_january()
  expect run_command("begin-record january --record runs --since 2027-01-08") == CommandResult {}
  expect run_command("finished january 2027-01-08 claims 2027-01-08 {on_friday}")
    == CommandResult {}

  early = run_command("finished january 2027-01-08 reserves 2027-01-08 {on_friday}")
  expect early.exit_code == 1 and early.stdout == "" and early.stderr.contains("premiums")
}

test "tonight goes on from a record, and links to its runs" with scenarios {
  with_tool(() => {
    write_january()
    text = """
      # Begun on Monday.
      covered premiums 2027-01-08
      covered claims 2027-01-10
      covered reserves 2027-01-08

      2027-01-11 premiums 2027-01-09..2027-01-10  # stopped partway
      2027-01-11 letters 2027-01-11
      2027-01-12 claims 2027-01-11
      """

    command = "tonight january --record runs --at 2027-01-12T20:00:00-05:00"
    write_file("runs", "{text}\n")
    expect run_command(command) == may_be_renamed("letters", "close")

    write_file("runs", "{text}\ncovered close 2026-12-31\n")
    expect run_command(command) == prints("""
      2027-01-12 premiums 2027-01-11 (due 2027-01-11)
      2027-01-12 premiums 2027-01-12
      2027-01-12 claims 2027-01-12
      2027-01-12 reserves 2027-01-09 (due 2027-01-09)
        after premiums 2027-01-09..2027-01-10 on 2027-01-11
      2027-01-12 reserves 2027-01-10 (due 2027-01-10)
        after premiums 2027-01-09..2027-01-10 on 2027-01-11
      2027-01-12 reserves 2027-01-11 (due 2027-01-11)
        after premiums 2027-01-11 on 2027-01-12
        after claims 2027-01-11 on 2027-01-12
      2027-01-12 reserves 2027-01-12
        after premiums 2027-01-12 on 2027-01-12
        after claims 2027-01-12 on 2027-01-12
      """)
  })
}

test "a catch-up takes each job's last date from a record" with scenarios {
  with_tool(() => {
    fail_on_friday()
    result = run_command("catch-up january {on_saturday}")
    expect result.exit_code == 0
    expect result.stderr == "nightly: back on plan after the night of 2027-01-11\n"
    expect result.stdout.lines() == [
      "2027-01-09 claims 2027-01-09",
      "2027-01-10 claims 2027-01-10",
      "2027-01-11 premiums 2027-01-08 (due 2027-01-08)",
      "2027-01-11 premiums 2027-01-09..2027-01-11",
      "2027-01-11 claims 2027-01-11",
      "2027-01-11 reserves 2027-01-08 (due 2027-01-08)",
      "  after premiums 2027-01-08 on 2027-01-11",
      "  after claims 2027-01-08 on 2027-01-08",
      "2027-01-11 reserves 2027-01-09 (due 2027-01-09)",
      "  after premiums 2027-01-09..2027-01-11 on 2027-01-11",
      "  after claims 2027-01-09 on 2027-01-09",
      "2027-01-11 reserves 2027-01-10 (due 2027-01-10)",
      "  after premiums 2027-01-09..2027-01-11 on 2027-01-11",
      "  after claims 2027-01-10 on 2027-01-10",
      "2027-01-11 reserves 2027-01-11",
      "  after premiums 2027-01-09..2027-01-11 on 2027-01-11",
      "  after claims 2027-01-11 on 2027-01-11",
    ]
  })
}

test "status says what each job has to run next, and what stands in its way" with scenarios {
  with_tool(() => {
    fail_on_friday()
    expect run_command("status january {on_saturday}") == prints("""
      premiums 2027-01-08 (due 2027-01-08) closed
      claims 2027-01-09 ready
      reserves 2027-01-08 (due 2027-01-08) waits for premiums
      close up to date
      """)

    expect run_command("status january --record runs --at 2027-02-01T20:00:00-05:00")
      == expires("2027-01-31")
  })
}

test "status names each supplier once, in the order of needs, even if it isn't due" with scenarios {
  with_tool(() => {
    write_banking(
      "holidays 2027-01-01",
      "job rates\nruns on day 20\njob post\nruns every fri\nneeds rates claims premiums rates",
    )
    write_file(
      "runs",
      "covered claims 2027-01-08\ncovered premiums 2027-01-07\ncovered post 2027-01-01\n",
    )
    expect run_command("status s {on_friday}") == prints("""
      premiums 2027-01-08 ready
      claims up to date
      rates up to date
      post 2027-01-02..2027-01-08 waits for rates premiums
      """)
  })
}
