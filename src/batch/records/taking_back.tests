import ../helpers { day, record_on }

// Takes a run back from the record of these lines, which has to end up as if it never had that one.
fn taking_back(line: Str, lines: [Str]) -> Text {
  var record = record_on("2027-02-02", lines)
  record.take_back(run(line)) catch e {
    expect record == record_on("2027-02-02", lines)
    return "{e}"
  }

  expect record == record_on("2027-02-02", lines.filter(other => other != line))
  "taken back"
}

test "only a job's last run is taken back, by its exact night and dates" {
  last = "2027-01-11 claims 2027-01-09..2027-01-11"
  lines = ["covered claims 2027-01-07", "2027-01-08 claims 2027-01-08", last]
  expect taking_back(last, lines) == "taken back"
  expect taking_back("2027-01-08 claims 2027-01-08", lines)
    == "only a job's last run can be taken back, "
      + "and that's claims 2027-01-09..2027-01-11 on 2027-01-11"

  inexact = each(
    "2027-01-11 claims 2027-01-09",
    "2027-01-11 claims 2027-01-10..2027-01-11",
    "2027-01-11 claims 2027-01-08..2027-01-11",
    "2027-01-12 claims 2027-01-09..2027-01-11",
  )

  expect taking_back(inexact, lines)
    == "a run is taken back by its exact night and dates, "
      + "and the record has claims 2027-01-09..2027-01-11 on 2027-01-11"
}

test "there's nothing to take back for a removed job, or for dates that have no run" {
  lines = ["covered claims 2027-01-07", "2027-01-08 letters 2027-01-08"]
  expect taking_back("2027-01-08 letters 2027-01-08", lines) == "there's no job named letters"
  expect taking_back("2027-01-07 claims 2027-01-07", lines)
    == "claims covered 2027-01-07 before the record began, so there's no run to take back"

  date = each("2026-12-31", "2027-01-08", "9999-12-31")
  expect taking_back("{date} claims {date}", lines)
    == "claims {date} on {date} isn't recorded, or has been taken back already"
}

test "a run isn't taken back from under the runs that it supplied" {
  line = "2027-01-04 premiums 2027-01-01..2027-01-04"
  lines = [line, "2027-01-04 reserves 2027-01-01", "2027-01-05 close 2027-01-01..2027-01-04"]
  expect taking_back(line, lines)
    == "premiums 2027-01-01..2027-01-04 on 2027-01-04 has supplied reserves and close, "
      + "whose runs of those dates have to be taken back first"
}

test "a job that didn't use a run doesn't stop it from being taken back" {
  line = "2027-01-05 claims 2027-01-03"
  other = each(
    "2027-01-05 reserves 2027-01-01..2027-01-02",  // It has other dates.
    "2027-01-05 close 2027-01-01..2027-01-03",     // It doesn't need claims.
    "2027-01-04 reserves 2027-01-01..2027-01-03",  // These two were ahead of a new supplier.
    "covered reserves 2027-01-04",
  )

  expect taking_back(line, ["covered claims 2027-01-02", other, line]) == "taken back"
}

test "a run that's taken back leaves no trace, even as its job's first entry" {
  first = run("2027-01-05 claims 2027-01-01")
  var record = record_on("2027-02-02", [])
  for made in [first, first, FinishedRun { ..first, night: first.night - 1 }] {
    expect record.finish(made)
    record.take_back(made)
    expect record.take_back(made) fails :not_recorded(_)
  }

  expect record.restore(:covered("claims", day("2027-01-07"))) succeeds
}
