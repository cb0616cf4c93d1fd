// What `take-back` accepts, and how it changes the record.
import server/scenarios { CommandResult, read_file, run_command, write_file }
import ../main {
  begun, finish_friday, friday_runs, on_friday, on_saturday, prints, refuses, take_back_friday,
  with_tool, write_friday_runs,
}

test "a run that's taken back stays as a comment, and is owed again" with scenarios {
  with_tool(() => {
    write_friday_runs()
    expect run_command(take_back_friday("claims", on_saturday)) == CommandResult {}
    expect run_command("tonight insurer {on_saturday}") == prints("""
      2027-01-09 claims 2027-01-08 (due 2027-01-08)
      2027-01-09 claims 2027-01-09
      2027-01-09 reserves 2027-01-08 (due 2027-01-08)
        after premiums 2027-01-08 on 2027-01-08
        after claims 2027-01-08 on 2027-01-09
      """)

    expect run_command(take_back_friday("claims", on_saturday)) == refuses(
      1,
      "claims 2027-01-08 on 2027-01-08 isn't recorded, or has been taken back already",
    )

    again = "{each("2027-01-09", "2027-01-08")} claims 2027-01-08"
    expect run_command("finished insurer {again} {on_saturday}") == CommandResult {}
    expect read_file("runs") == "{begun}# taken back: {friday_runs}{again}\n"
  })
}

test "take-back refuses an earlier run, or part of the last" with scenarios {
  with_tool(() => {
    text = begun + """
      2027-01-08 premiums 2027-01-08
      2027-01-08 claims 2027-01-08
      2027-01-08 reserves 2027-01-08
      2027-01-09 claims 2027-01-09
      2027-01-10 claims 2027-01-10
      2027-01-11 premiums 2027-01-09..2027-01-11
      2027-01-11 claims 2027-01-11\n
      """
    write_file("runs", text)

    on_tuesday = "--record runs --at 2027-01-12T20:00:00-05:00"
    for (date, job) in [("2027-01-10", "claims"), ("2027-01-11", "premiums")] {
      result = run_command("take-back insurer {date} {job} {date} {on_tuesday}")
      expect result.exit_code == 1 and result.stdout == "" and result.stderr.contains(job)
      expect read_file("runs") == text
    }

    expect run_command("take-back insurer 2027-01-11 premiums 2027-01-09..2027-01-11 {on_tuesday}")
      == CommandResult {}
    expect run_command("status insurer {on_tuesday}") == prints("""
      premiums 2027-01-09..2027-01-11 (due 2027-01-11) ready
      claims 2027-01-12 ready
      reserves 2027-01-09 (due 2027-01-09) waits for premiums
      close up to date
      """)
  })
}

test "a supplier's run is taken back only after the run that it supplied" with scenarios {
  with_tool(() => {
    write_friday_runs()
    expect run_command(finish_friday("reserves", on_friday)) == CommandResult {}
    expect run_command(take_back_friday("claims", on_saturday)) == refuses(
      1,
      "claims 2027-01-08 on 2027-01-08 has supplied reserves, "
        + "whose runs of those dates have to be taken back first",
    )
    expect read_file("runs") == "{begun}{friday_runs}2027-01-08 reserves 2027-01-08\n"

    expect run_command(take_back_friday("reserves", on_saturday)) == CommandResult {}
    expect run_command(take_back_friday("claims", on_saturday)) == CommandResult {}
  })
}

test "a run that take-back has refused still counts" with scenarios {
  with_tool(() => {
    runs = ["premiums", "claims", "reserves"].map(job => "2027-01-08 {job} 2027-01-08\n")
    write_file("runs", begun + runs.join(""))
    refused = run_command(take_back_friday("claims", on_saturday))
    expect refused.exit_code == 1 and refused.stdout == "" and refused.stderr.contains("reserves")

    expect run_command(finish_friday("claims", on_saturday)) == CommandResult {}
    expect run_command("status insurer {on_saturday}") == prints("""
      premiums up to date
      claims 2027-01-09 ready
      reserves 2027-01-09 waits for premiums claims
      close up to date
      """)
  })
}
