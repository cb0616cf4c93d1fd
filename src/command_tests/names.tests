// A job's name is read whole, and can be given on a command line. test/names.sh has more.
import shlex
import server/scenarios { CommandResult, read_file, run_command, write_file }
import ../main { begun, on_friday, prints, refuses, with_tool }

test "a job waits for a supplier with # in its name, and for the one after it" with scenarios {
  with_tool(() => {
    write_file(
      "s",
      """
        start 2027-01-03
        date changes at 06:00 America/New_York
        job PAY#1
          runs daily
        job CLAIMS
          runs every mon
        job POST
          runs daily
          needs PAY#1 CLAIMS
        """,
    )

    expect run_command("plan s --from 2027-01-03 --through 2027-01-04") == prints("""
      2027-01-03 PAY#1 2027-01-03
      2027-01-04 PAY#1 2027-01-04
      2027-01-04 CLAIMS 2027-01-03..2027-01-04
      2027-01-04 POST 2027-01-03 (due 2027-01-03)
        after PAY#1 2027-01-03 on 2027-01-03
        after CLAIMS 2027-01-03..2027-01-04 on 2027-01-04
      2027-01-04 POST 2027-01-04
        after PAY#1 2027-01-04 on 2027-01-04
        after CLAIMS 2027-01-03..2027-01-04 on 2027-01-04
      """)
  })
}

test "a # begins a comment only where it begins a word" with scenarios {
  with_tool(() => {
    write_file(
      "s",
      """
        #payroll
        start 2027-01-04
        date changes at 06:00 America/New_York
        calendar US# #the bank
          workdays mon tue wed thu fri
        job PAY#1 # first
          follows US#
          runs every workday
        job PAY#2
          runs daily\t#after a tab
          needs PAY#1 #PAY#3
        """,
    )

    result = run_command(
      "catch-up s --since 2027-01-05 --done PAY#1=2027-01-05 --at 2027-01-06T20:00:00-05:00"
    )

    expect result.exit_code == 0
    expect result.stderr == "nightly: back on plan after the night of 2027-01-06\n"
    expect result.stdout.lines() == [
      "2027-01-06 PAY#1 2027-01-06",
      "2027-01-06 PAY#2 2027-01-05 (due 2027-01-05)",
      "2027-01-06 PAY#2 2027-01-06",
      "  after PAY#1 2027-01-06 on 2027-01-06",
    ]
  })
}

test "--done can name a job that has = in its name" with scenarios {
  with_tool(() => {
    write_file("daily", "start 2027-01-01\ndate changes at 06:00 UTC\njob load=eu\nruns daily")
    result = run_command(
      "catch-up daily --since 2027-01-08 --done load=eu=2027-01-08 --at 2027-01-09T20:00:00Z"
    )

    expect result.exit_code == 0 and result.stdout == "2027-01-09 load=eu 2027-01-09\n"
  })
}

// A name can't have a space, or begin with a # or a dash.
test "--done can name any job that the file can" with scenarios {
  with_tool(() => {
    for mark in List.filled_by(94, i => Char(u8(33 + i))) + ['é'] {
      name = "{mark}a{mark}{mark}2027-01-01{mark}".trim_prefix("#").trim_prefix("-")
      write_file("daily", "start 2027-01-01\ndate changes at 06:00 UTC\njob {name}\nruns daily")
      done = shlex.join(["--done={name}=2027-01-08"])
      result = run_command("catch-up daily --since 2027-01-08 {done} --at 2027-01-09T20:00:00Z")
      expect result.exit_code == 0 and result.stdout == "2027-01-09 {name} 2027-01-09\n"
    }
  })
}

test "finished and take-back can name any job that the file can" with scenarios {
  with_tool(() => {
    marks = List.filled_by(94, i => Char(u8(33 + i))) + ['é', '\u{a0}', '\u{2028}']
    names = marks.map(mark => if mark is '#' | '-' { "a{mark}" } else { "{mark}a{mark}" })
    for name in names + ["covered", "2027-01-01"] {
      write_file("daily", "start 2027-01-08\ndate changes at 06:00 UTC\njob {name}\nruns daily")
      write_file("runs", "\n")
      command = "finished daily 2027-01-08 {shlex.join([name])} 2027-01-08 {on_friday}"
      for _ in 0..2 { expect run_command(command) == CommandResult {} }
      expect read_file("runs") == "\n2027-01-08 {name} 2027-01-08\n"

      expect run_command(command.replace("finished", "take-back")) == CommandResult {}
      expect run_command(command) == CommandResult {}
      expect read_file("runs")
        == "\n# taken back: 2027-01-08 {name} 2027-01-08\n2027-01-08 {name} 2027-01-08\n"
    }
  })
}

test "a job's name can't begin with a dash, in a schedule or in JOB's place" with scenarios {
  with_tool(() => {
    write_file(
      "s",
      "start 2027-01-08\ndate changes at 06:00 UTC\njob north-east\nruns daily\njob -north\nruns daily",
    )
    expect run_command("plan s --from 2027-01-08 --through 2027-01-08")
      == refuses(1, "line 5: a job's name can't begin with a dash")

    write_file("runs", begun)
    verb = each("finished", "take-back")
    for slip in ["-claims", "--claims", "-health", "-1", "-", "-- -claims"] {
      result = run_command("{verb} {on_friday} insurer 2027-01-08 {slip} 2027-01-08")
      expect result.exit_code == 2 and result.stdout == ""
    }

    expect run_command("{verb} insurer 2027-01-08 -claims 2027-01-08 {on_friday}")
      == refuses(2, "unknown option -c (see --help)")

    for option in ["-h", "--help"] {
      result = run_command("{verb} insurer 2027-01-08 {option} 2027-01-08 {on_friday}")
      expect result.exit_code == 0 and result.stdout.starts_with("usage: nightly {verb} ")
    }

    expect read_file("runs") == begun
  })
}
