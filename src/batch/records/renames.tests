import ../helpers { insurer, record_on }

test "a possible rename names the first removed job, and the first job with no entry" {
  record = record_on("2027-02-02", [
    "covered premiums 2026-12-31",
    "2027-01-08 letters 2027-01-08",
    "covered audit 2027-01-07",
    "# covered claims 2027-01-07",
    "# taken back: 2027-01-01 claims 2027-01-01",
  ])

  expect record.check_names() fails MayBeRenamed { old_job: "letters", new_job: "claims" }
}

test "a removed job alone isn't taken for a rename, and nor is a new one" {
  covered = insurer().jobs.map(job => "covered {job.name} 2027-01-07").join("\n")
  line = "2027-01-08 letters 2027-01-08"
  expect record_on("2027-02-02", [covered, line]).check_names() succeeds
  expect record_on("2027-02-02", ["# {line}", "# taken back: {line}"]).check_names() succeeds
}
