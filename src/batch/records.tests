import ./helpers { day, insurer, insurer_through, record_on }
import ./jobs { Job }

fn run(line: Str) -> FinishedRun {
  [night, job, dates] = line.words().list() else panic("a test's runs have three words")
  FinishedRun { night: day(night), job, dates: Span.read(dates) else panic("its dates are valid") }
}

// It's Tuesday, February 2. Friday's premiums ran on Monday, and so did the weekend's claims.
fn tuesday() -> Record {
  record_on("2027-02-02", [
    "covered premiums 2027-01-28",
    "covered claims 2027-01-29",
    "covered reserves 2027-01-27",
    "2027-02-01 premiums 2027-01-29",
    "2027-02-01 claims 2027-01-30..2027-01-31",
  ])
}

fn refusal(line: Str) -> Text {
  var record = tuesday()
  _ = record.finish(run(line)) catch e {
    expect record == tuesday()
    return "{e}"
  }

  "accepted"
}

test "a run needn't be due or whole, and a retry changes nothing" {
  finished = run(
    each(
      "2027-02-01 premiums 2027-01-30",
      "2027-02-02 claims 2027-02-01..2027-02-02",
      "2027-01-28 reserves 2027-01-28",
      "2027-02-01 reserves 2027-01-28..2027-01-29",
      "2027-01-05 close 2027-01-01..2027-01-03",
    )
  )

  var record = tuesday()
  expect record.finish(finished)
  once = copy record
  expect once != tuesday()
  expect not record.finish(finished)
  expect record == once
}

test "a run has to begin on a known job's first uncovered date" {
  expect refusal("2027-02-01 claim 2027-02-01") == "there's no job named claim"
  expect refusal("2027-02-02 claims 2027-02-02")
    == "claims would skip 2027-02-01, its first uncovered date"
  expect refusal(each("2027-02-02 claims 2027-01-30..2027-01-31", "2027-02-01 claims 2027-01-30"))
    == "claims would repeat 2027-01-30, which it has already covered"
  expect refusal("2027-01-29 claims 2027-01-29")
    == "claims would repeat 2027-01-29, which it has already covered"
}

test "a run's night has to be one on which it could have gone" {
  expect refusal("2027-02-03 claims 2027-02-01") == "2027-02-03 is after tonight"
  expect refusal("2027-01-31 premiums 2027-01-30")
    == "premiums can't have run before its previous run, on 2027-02-01"
  expect refusal("2027-01-18 close 2027-01-01")
    == "close follows a calendar that's closed on 2027-01-18"
  expect refusal("2027-02-01 claims 2027-02-01..2027-02-02")
    == "a run on 2027-02-01 can't have covered 2027-02-02, which is after its night"
}

test "a run can't be ahead of a supplier, even one that has caught up since" {
  expect refusal("2027-01-29 reserves 2027-01-28..2027-01-29")
    == "the record doesn't show premiums covering 2027-01-28..2027-01-29 "
      + "by the night of 2027-01-29, as reserves needs"
  expect refusal("2027-02-02 reserves 2027-01-28..2027-02-01").contains("premiums or claims")
}

test "only a job that respects month ends is stopped by one" {
  expect refusal("2027-02-01 premiums 2027-01-30..2027-02-01")
    == "premiums respects month ends, but 2027-01-30..2027-02-01 crosses one"

  var record = record_on("2027-02-02", [])
  expect record.finish(run("2027-02-01 claims 2027-01-01..2027-02-01"))
}

test "a retry succeeds though the run would now be refused" {
  line = "2027-01-18 close 2027-01-01"
  var record = record_on("2027-02-02", [line, "2027-01-19 close 2027-01-02"])
  expect not record.finish(run(line))
}

// January 11 is a Monday, so the weekend's reserves were still waiting for its premiums.
test "a record begins where the nights before it left each job" {
  expect begin(insurer(), day("2027-01-11")) == [
    :covered("premiums", day("2027-01-08")),
    :covered("claims", day("2027-01-10")),
    :covered("reserves", day("2027-01-08")),
    :covered("close", day("2026-12-31")),
  ]
}

test "a record may begin on the day after a calendar's last, but no later" {
  schedule = insurer_through("2027-01-31")
  expect begin(schedule, day("2027-02-01")) == begin(insurer(), day("2027-02-01"))
  expect begin(schedule, day("2027-02-02")) fails CalendarExpired { .. }
}

test "a record may begin before the schedule, or when time does" {
  expect begin(insurer(), day("0000-01-01"))[1] == :covered("claims", day("2026-12-31"))

  first = day("0000-01-01")
  schedule = Schedule(first, [Job { name: "a", rule: :daily }])
  expect begin(schedule, first).is_empty()
  expect begin(schedule, first + 1) == [:covered("a", first)]
}

// Takes a run back from the record of these lines, which has to end up as if it never had that one.
fn taking_back(line: Str, lines: [Str]) -> Text {
  var record = record_on("2027-02-02", lines)
  record.take_back(run(line)) catch e {
    expect record == record_on("2027-02-02", lines)
    return "{e}"
  }

  expect record == record_on("2027-02-02", lines.filter(other => other != line))
  "taken back"
}

test "only a job's last run is taken back, by its exact night and dates" {
  last = "2027-01-11 claims 2027-01-09..2027-01-11"
  lines = ["covered claims 2027-01-07", "2027-01-08 claims 2027-01-08", last]
  expect taking_back(last, lines) == "taken back"
  expect taking_back("2027-01-08 claims 2027-01-08", lines)
    == "only a job's last run can be taken back, "
      + "and that's claims 2027-01-09..2027-01-11 on 2027-01-11"

  inexact = each(
    "2027-01-11 claims 2027-01-09",
    "2027-01-11 claims 2027-01-10..2027-01-11",
    "2027-01-11 claims 2027-01-08..2027-01-11",
    "2027-01-12 claims 2027-01-09..2027-01-11",
  )

  expect taking_back(inexact, lines)
    == "a run is taken back by its exact night and dates, "
      + "and the record has claims 2027-01-09..2027-01-11 on 2027-01-11"
}

test "there's nothing to take back for a removed job, or for dates that have no run" {
  lines = ["covered claims 2027-01-07", "2027-01-08 letters 2027-01-08"]
  expect taking_back("2027-01-08 letters 2027-01-08", lines) == "there's no job named letters"
  expect taking_back("2027-01-07 claims 2027-01-07", lines)
    == "claims covered 2027-01-07 before the record began, so there's no run to take back"

  date = each("2026-12-31", "2027-01-08", "9999-12-31")
  expect taking_back("{date} claims {date}", lines)
    == "claims {date} on {date} isn't recorded, or has been taken back already"
}

test "a run isn't taken back from under the runs that it supplied" {
  line = "2027-01-04 premiums 2027-01-01..2027-01-04"
  lines = [line, "2027-01-04 reserves 2027-01-01", "2027-01-05 close 2027-01-01..2027-01-04"]
  expect taking_back(line, lines)
    == "premiums 2027-01-01..2027-01-04 on 2027-01-04 has supplied reserves and close, "
      + "whose runs of those dates have to be taken back first"
}

test "a job that didn't use a run doesn't stop it from being taken back" {
  line = "2027-01-05 claims 2027-01-03"
  other = each(
    "2027-01-05 reserves 2027-01-01..2027-01-02",  // It has other dates.
    "2027-01-05 close 2027-01-01..2027-01-03",     // It doesn't need claims.
    "2027-01-04 reserves 2027-01-01..2027-01-03",  // These two were ahead of a new supplier.
    "covered reserves 2027-01-04",
  )

  expect taking_back(line, ["covered claims 2027-01-02", other, line]) == "taken back"
}

test "a run that's taken back leaves no trace, even as its job's first entry" {
  first = run("2027-01-05 claims 2027-01-01")
  var record = record_on("2027-02-02", [])
  for made in [first, first, FinishedRun { ..first, night: first.night - 1 }] {
    expect record.finish(made)
    record.take_back(made)
    expect record.take_back(made) fails :not_recorded(_)
  }

  expect record.restore(:covered("claims", day("2027-01-07"))) succeeds
}

test "a possible rename names the first removed job, and the first job with no entry" {
  record = record_on("2027-02-02", [
    "covered premiums 2026-12-31",
    "2027-01-08 letters 2027-01-08",
    "covered audit 2027-01-07",
    "# covered claims 2027-01-07",
    "# taken back: 2027-01-01 claims 2027-01-01",
  ])

  expect record.check_names() fails MayBeRenamed { old_job: "letters", new_job: "claims" }
}

test "a removed job alone isn't taken for a rename, and nor is a new one" {
  covered = insurer().jobs.map(job => "covered {job.name} 2027-01-07").join("\n")
  line = "2027-01-08 letters 2027-01-08"
  expect record_on("2027-02-02", [covered, line]).check_names() succeeds
  expect record_on("2027-02-02", ["# {line}", "# taken back: {line}"]).check_names() succeeds
}
