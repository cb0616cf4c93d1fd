import ./helpers { day, insurer, insurer_through, span }

fn night(date: Str) -> Plan { Plan(insurer(), span(date, date)) }

fn labels(plan: Plan, runs: [Run]) -> List<Text> { runs.map(run => plan.label(run)) }

test "only claims load on a Saturday" {
  plan = night("2027-01-30")
  expect labels(plan, plan.runs()) == ["claims 2027-01-30"]
}

test "the Monday after a month end has the weekend's runs, suppliers first" {
  plan = night("2027-02-01")
  expect labels(plan, plan.runs()) == [
    "premiums 2027-01-30..2027-01-31",
    "premiums 2027-02-01",
    "claims 2027-02-01",
    "reserves 2027-01-30",
    "reserves 2027-01-31",
    "reserves 2027-02-01",
  ]

  expect labels(plan, plan.waits_for(plan.runs()[3]))
    == ["premiums 2027-01-30..2027-01-31", "claims 2027-01-30"]
}

test "the close waits for each of January's premium runs, and none of February's" {
  plan = night("2027-02-03")
  close = plan.runs()[3]
  links = labels(plan, plan.waits_for(close))
  expect plan.label(close) == "close 2027-01-01..2027-01-31"
  expect links.size == 20
  expect links[0] == "premiums 2027-01-01..2027-01-04"
  expect links[19] == "premiums 2027-01-30..2027-01-31"
}

test "nothing runs before the schedule starts, or without jobs" {
  expect night("2026-12-31").runs().is_empty()
  expect Plan(Schedule(0, []), Span { first: 0, last: 9 }).runs().is_empty()
}

// January 31 is a Sunday. The close isn't due, and the weekend's reserves are held until February.
test "a plan may go up to a calendar's last date, and no further" {
  schedule = insurer_through("2027-01-31")
  nights = span("2027-01-29", "2027-01-31")
  expect Plan(schedule, nights).runs() == Plan(insurer(), nights).runs()
  expect Plan(
    schedule,
    span(each("2027-01-29", "2027-02-01"), "2027-02-01"),
  ) fails CalendarExpired { job: "close", last_date: day("2027-01-31") }
}

test "a calendar that ends before the schedule starts refuses even a night with no runs" {
  expect Plan(
    insurer_through("2026-11-30"),
    span("2026-12-01", "2026-12-01"),
  ) fails CalendarExpired { .. }
}
