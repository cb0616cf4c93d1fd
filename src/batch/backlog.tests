import ./helpers { record_on }

fn listing(plan: Plan) -> List<Text> {
  plan.runs().map(run => {
    links =
      plan.waits_for(run).map(link => ", after {plan.label(link)} on {days.date_of(link.night)}")
    "{plan.label(run)}{links.join("")}"
  })
}

test "a run links to each supplier's recorded runs, and then to its planned ones" {
  record = record_on("2027-02-03", [
    "covered premiums 2027-01-27",
    "covered claims 2027-02-03",
    "covered reserves 2027-02-03",
    "2027-01-29 premiums 2027-01-28",
    "2027-02-02 premiums 2027-01-29..2027-01-30",
  ])

  expect listing(tonight(record)).last()
    == "close 2027-01-01..2027-01-31"
      + ", after premiums 2027-01-28 on 2027-01-29"
      + ", after premiums 2027-01-29..2027-01-30 on 2027-02-02"
      + ", after premiums 2027-01-31 on 2027-02-03"
}

// Claims has only just been added.
fn with_new_supplier() -> Record {
  record_on("2027-01-04", ["covered premiums 2027-01-04", "covered reserves 2027-01-03"])
}

test "a job that's ahead of a new supplier waits for it" {
  expect listing(catch_up(with_new_supplier())) == listing(tonight(with_new_supplier()))
  expect listing(tonight(with_new_supplier())) == [
    "claims 2027-01-01",
    "claims 2027-01-02",
    "claims 2027-01-03",
    "claims 2027-01-04",
    "reserves 2027-01-04, after claims 2027-01-04 on 2027-01-04",
  ]
}
