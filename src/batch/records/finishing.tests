import ../helpers { record_on }

// It's Tuesday, February 2. Friday's premiums ran on Monday, and so did the weekend's claims.
fn tuesday() -> Record {
  record_on("2027-02-02", [
    "covered premiums 2027-01-28",
    "covered claims 2027-01-29",
    "covered reserves 2027-01-27",
    "2027-02-01 premiums 2027-01-29",
    "2027-02-01 claims 2027-01-30..2027-01-31",
  ])
}

fn refusal(line: Str) -> Text {
  var record = tuesday()
  _ = record.finish(run(line)) catch e {
    expect record == tuesday()
    return "{e}"
  }

  "accepted"
}

test "a run needn't be due or whole, and a retry changes nothing" {
  finished = run(
    each(
      "2027-02-01 premiums 2027-01-30",
      "2027-02-02 claims 2027-02-01..2027-02-02",
      "2027-01-28 reserves 2027-01-28",
      "2027-02-01 reserves 2027-01-28..2027-01-29",
      "2027-01-05 close 2027-01-01..2027-01-03",
    )
  )

  var record = tuesday()
  expect record.finish(finished)
  once = copy record
  expect once != tuesday()
  expect not record.finish(finished)
  expect record == once
}

test "a run has to begin on a known job's first uncovered date" {
  expect refusal("2027-02-01 claim 2027-02-01") == "there's no job named claim"
  expect refusal("2027-02-02 claims 2027-02-02")
    == "claims would skip 2027-02-01, its first uncovered date"
  expect refusal(each("2027-02-02 claims 2027-01-30..2027-01-31", "2027-02-01 claims 2027-01-30"))
    == "claims would repeat 2027-01-30, which it has already covered"
  expect refusal("2027-01-29 claims 2027-01-29")
    == "claims would repeat 2027-01-29, which it has already covered"
}

test "a run's night has to be one on which it could have gone" {
  expect refusal("2027-02-03 claims 2027-02-01") == "2027-02-03 is after tonight"
  expect refusal("2027-01-31 premiums 2027-01-30")
    == "premiums can't have run before its previous run, on 2027-02-01"
  expect refusal("2027-01-18 close 2027-01-01")
    == "close follows a calendar that's closed on 2027-01-18"
  expect refusal("2027-02-01 claims 2027-02-01..2027-02-02")
    == "a run on 2027-02-01 can't have covered 2027-02-02, which is after its night"
}

test "a run can't be ahead of a supplier, even one that has caught up since" {
  expect refusal("2027-01-29 reserves 2027-01-28..2027-01-29")
    == "the record doesn't show premiums covering 2027-01-28..2027-01-29 "
      + "by the night of 2027-01-29, as reserves needs"
  expect refusal("2027-02-02 reserves 2027-01-28..2027-02-01").contains("premiums or claims")
}

test "only a job that respects month ends is stopped by one" {
  expect refusal("2027-02-01 premiums 2027-01-30..2027-02-01")
    == "premiums respects month ends, but 2027-01-30..2027-02-01 crosses one"

  var record = record_on("2027-02-02", [])
  expect record.finish(run("2027-02-01 claims 2027-01-01..2027-02-01"))
}

test "a retry succeeds though the run would now be refused" {
  line = "2027-01-18 close 2027-01-01"
  var record = record_on("2027-02-02", [line, "2027-01-19 close 2027-01-02"])
  expect not record.finish(run(line))
}
