import ./helpers { insurer, span }

fn night(date: Str) -> Plan { Plan(insurer(), span(date, date)) }

fn labels(plan: Plan, runs: [Run]) -> List<Text> { runs.map(run => plan.label(run)) }

test "only claims load on a Saturday" {
  plan = night("2027-01-30")
  expect labels(plan, plan.runs()) == ["claims 2027-01-30"]
}

test "the Monday after a month end has the weekend's runs, suppliers first" {
  plan = night("2027-02-01")
  expect labels(plan, plan.runs()) == [
    "premiums 2027-01-30..2027-01-31",
    "premiums 2027-02-01",
    "claims 2027-02-01",
    "reserves 2027-01-30",
    "reserves 2027-01-31",
    "reserves 2027-02-01",
  ]

  expect labels(plan, plan.waits_for(plan.runs()[3]))
    == ["premiums 2027-01-30..2027-01-31", "claims 2027-01-30"]
}

test "the close waits for each of January's premium runs, and none of February's" {
  plan = night("2027-02-03")
  close = plan.runs()[3]
  links = labels(plan, plan.waits_for(close))
  expect plan.label(close) == "close 2027-01-01..2027-01-31"
  expect links.size == 20
  expect links[0] == "premiums 2027-01-01..2027-01-04"
  expect links[19] == "premiums 2027-01-30..2027-01-31"
}

test "nothing runs before the schedule starts, or without jobs" {
  expect night("2026-12-31").runs().is_empty()
  expect Plan(Schedule(0, []), Span { first: 0, last: 9 }).runs().is_empty()
}
