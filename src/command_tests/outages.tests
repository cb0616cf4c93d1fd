// `catch-up`, without a record.
import server/scenarios { run_command }
import ../main { refuses, with_tool }

test "a catch-up lists what's left, and says when it's over" with scenarios {
  with_tool(() => {
    result = run_command(
      "catch-up insurer --since 2027-01-08 --done claims=2027-01-08 --at 2027-01-09T20:00:00-05:00"
    )

    expect result.exit_code == 0
    expect result.stderr == "nightly: back on plan after the night of 2027-01-11\n"
    expect result.stdout.lines().filter(line => not line.starts_with(" ")) == [
      "2027-01-09 claims 2027-01-09",
      "2027-01-10 claims 2027-01-10",
      "2027-01-11 premiums 2027-01-08 (due 2027-01-08)",
      "2027-01-11 premiums 2027-01-09..2027-01-11",
      "2027-01-11 claims 2027-01-11",
      "2027-01-11 reserves 2027-01-08 (due 2027-01-08)",
      "2027-01-11 reserves 2027-01-09 (due 2027-01-09)",
      "2027-01-11 reserves 2027-01-10 (due 2027-01-10)",
      "2027-01-11 reserves 2027-01-11",
    ]
  })
}

test "a catch-up isn't over while a job is ahead of its plan" with scenarios {
  with_tool(() => {
    result = run_command(
      "catch-up insurer --since 2027-01-12 --done close=2027-01-05 --at 2027-01-13T20:00:00-05:00"
    )

    expect result.stderr == "nightly: back on plan after the night of 2027-02-03\n"
    expect result.stdout.lines().filter(line => line.contains(" close "))
      == ["2027-02-03 close 2027-01-06..2027-01-31"]
  })
}

test "a catch-up refuses progress that can't be right" with scenarios {
  with_tool(() => {
    command = "catch-up insurer --since 2027-01-08 --at 2027-01-09T20:00:00-05:00"
    for claims in ["", "--done claims=2027-01-08"] {
      expect run_command("{command} {claims} --done reserves=2027-01-08")
        == refuses(1, "reserves can't have covered 2027-01-08, since premiums hasn't")
    }

    expect run_command("{command} --done claim=2027-01-08")
      == refuses(1, "there's no job named claim")
    expect run_command("{command} --done claims=2027-01-10")
      == refuses(1, "claims can't have covered a date after tonight")
    expect run_command("{command} --done close=2026-12-30")
      == refuses(1, "close can't have stopped before the eve of the schedule's start")
    expect run_command("catch-up insurer --since 2027-01-10 --at 2027-01-10T05:59:00-05:00")
      == refuses(1, "the outage can't begin after tonight")

    twice = run_command("{command} --done claims=2027-01-08 --done claims=2027-01-07")
    expect twice.exit_code == 2 and twice.stderr.contains("--done names a job twice")

    for done in ["claims", "claims=", "claims=soon", "=2027-01-08"] {
      expect run_command("{command} --done {done}")
        == refuses(2, "--done must be a job and a date, such as claims=2027-01-08 (see --help)")
    }
  })
}
