import ./calendars { Calendar }
import ./days { MonthEnd }
import ./helpers { banking, day, insurer, insurer_through, span }
import ./jobs { Job }
import ./models/sketches { Sketches, jobs_of }

fn outage(since: Str, tonight: Str, done: [(Str, Str)] = []) -> Outage {
  Outage {
    since: day(since),
    tonight: day(tonight),
    done: Map.of(done, ((job, date)) => ("{job}", day(date))),
  }
}

fn listing(plan: Plan) -> List<Text> {
  plan.runs().map(run => "{plan.label(run)} on {days.date_of(run.night)}")
}

test "missed runs keep their dates, and go with tonight's" {
  expect listing(catch_up(insurer(), outage("2027-02-03", "2027-02-04"))) == [
    "premiums 2027-02-03 on 2027-02-04",
    "premiums 2027-02-04 on 2027-02-04",
    "claims 2027-02-03 on 2027-02-04",
    "claims 2027-02-04 on 2027-02-04",
    "reserves 2027-02-03 on 2027-02-04",
    "reserves 2027-02-04 on 2027-02-04",
    "close 2027-01-01..2027-01-31 on 2027-02-04",
  ]
}

// Saturday's ordinary plan has the report for Friday, whose premiums now wait for Monday.
test "the catch-up goes on until ordinary plans are safe again" {
  schedule = Schedule(day("2027-01-01"), [
    Job { name: "premiums", rule: :every_workday, calendar: banking() },
    Job { name: "report", rule: :daily, cutoff: :previous_day, needs: ["premiums"] },
  ])

  plan = catch_up(schedule, outage("2027-01-08", "2027-01-09"))
  expect plan.nights == span("2027-01-09", "2027-01-11")
  expect listing(plan) == [
    "report 2027-01-07 on 2027-01-09",
    "premiums 2027-01-08 on 2027-01-11",
    "premiums 2027-01-09..2027-01-11 on 2027-01-11",
    "report 2027-01-08 on 2027-01-11",
    "report 2027-01-09 on 2027-01-11",
    "report 2027-01-10 on 2027-01-11",
  ]
}

test "a job that stopped partway through a run goes on from there" {
  plan = catch_up(insurer(), outage("2027-01-11", "2027-01-11", [("premiums", "2027-01-09")]))
  expect listing(plan)[0] == "premiums 2027-01-10..2027-01-11 on 2027-01-11"
  expect listing(plan)[2] == "reserves 2027-01-09 on 2027-01-11"
  expect plan.waits_for(plan.runs()[2]).is_empty()
}

// February 3's ordinary plan closes all of January, so the catch-up has to take in that night.
test "a job that's ahead of its plan doesn't cover those dates again" {
  plan = with_done("close", "2027-01-05")
  expect plan.nights == span("2027-01-13", "2027-02-03")
  expect listing(plan).filter(line => line.starts_with("close"))
    == ["close 2027-01-06..2027-01-31 on 2027-02-03"]
}

test "a job that's behind its plan goes back for the dates that it lacks" {
  plan = catch_up(insurer(), outage("2027-02-06", "2027-02-06", [("close", "2027-01-20")]))
  expect plan.nights == span("2027-02-06", "2027-02-08")
  expect listing(plan).filter(line => line.starts_with("close"))
    == ["close 2027-01-21..2027-01-31 on 2027-02-08"]
}

test "an outage may begin before the schedule, and a job may have done nothing" {
  plan = catch_up(insurer(), outage("2026-12-01", "2027-01-01", [("claims", "2026-12-31")]))
  expect listing(plan) == ["claims 2027-01-01 on 2027-01-01"]
}

test "a job that's ahead of its plan when time ends" {
  job = Job { name: "a", rule: :daily, cutoff: :previous_day }
  done = outage("9999-12-31", "9999-12-31", [("a", "9999-12-31")])
  expect catch_up(Schedule(day("9999-12-01"), [job]), done).runs().is_empty()
}

// December 27 is the last Monday, so the runs that are due after it have no workday.
test "a catch-up isn't refused for a run that's due after it's over" {
  job = Job { name: "a", rule: :daily, calendar: Calendar { weekdays: [:mon] } }
  plan = catch_up(Schedule(day("9999-12-01"), [job]), outage("9999-12-20", "9999-12-22"))
  expect plan.nights == span("9999-12-22", "9999-12-27")
  expect plan.runs().map(run => run.dates.first) == span("9999-12-14", "9999-12-27").days()
}

type NightsLeft = Int where 0 <= it <= 60

// Weekdays and months repeat every 400 years, so the same outage that much earlier shows which
// nights the runs need.
test "as time ends, a catch-up fails just if a run that's due in it has no night" (
  sketches: Sketches,
  a: NightsLeft,
  b: NightsLeft,
) {
  cycle = 146_097
  end = days.last_day - cycle
  listed = jobs_of(sketches)
  (since, tonight) = (end - max(a, b), end - min(a, b))
  schedule = Schedule(end - 90, listed)
  early = catch_up(schedule, Outage { since, tonight })
  nights = Span { first: tonight, last: min(early.nights.last, end) }
  resumed = Plan.resume(schedule, early.tracks.map(track => track.first), nights)
  tracks = resumed.tracks + Plan(schedule, nights).tracks

  late_schedule = Schedule(schedule.start + cycle, listed)
  late_outage = Outage { since: since + cycle, tonight: tonight + cycle }
  if tracks.any(track => track.runs.any(run => run.night > end)) {
    expect catch_up(late_schedule, late_outage) fails NoWorkdayLeft { .. }
  } else {
    late = catch_up(late_schedule, late_outage)
    expect late.nights.last == nights.last + cycle
    expect listing(late) == listing(resumed).map(line => line.replace("9599-", "9999-"))
  }
}

// January 31 is a Sunday, so premiums that are missed on the Friday wait for February.
test "a catch-up is refused just if it would be over after a calendar's last date" {
  last_date = day("2027-01-31")
  tonight = each(last_date - 12..last_date + 3)
  since = tonight - each(0..4)
  done = each(Map<Text, Day>(), Map<Text, Day>.of_pairs([("close", day("2027-01-05"))]))
  endless = catch_up(insurer(), Outage { since, tonight, done })
  schedule = insurer_through("2027-01-31")
  if endless.nights.last <= last_date {
    plan = catch_up(schedule, Outage { since, tonight, done })
    expect plan.nights == endless.nights and plan.runs() == endless.runs()
  } else {
    expect catch_up(schedule, Outage { since, tonight, done }) fails CalendarExpired {
      job: "close",
      last_date,
    }
  }
}

test "a mistaken outage is blamed on a calendar only if that has ended by tonight" {
  schedule = insurer_through("2027-01-31")
  expect catch_up(schedule, outage("2027-02-10", "2027-01-31")) fails :not_begun
  expect catch_up(schedule, outage("2027-01-29", "2027-01-31", [
    ("claims", "2027-02-01"),
  ])) fails :done_in_future("claims")
  expect catch_up(schedule, outage("2027-02-10", "2027-02-01")) fails CalendarExpired { .. }
}

test "a catch-up that lasts until time ends isn't refused by a calendar that does too" {
  calendar = Calendar { valid_through: MonthEnd(days.last_day) }
  job = Job { name: "a", rule: :daily, calendar, cutoff: :previous_day }
  done = outage("9999-12-31", "9999-12-31", [("a", "9999-12-31")])
  expect catch_up(Schedule(day("9999-12-01"), [job]), done).runs().is_empty()
}

test "progress that can't have happened is refused" {
  expect catch_up(insurer(), outage("2027-01-13", "2027-01-12")) fails :not_begun
  expect with_done("x", "2027-01-11") fails :unknown_job("x")
  expect with_done("close", "2026-12-30") fails :done_before_start("close")
  expect with_done("claims", "2027-01-14") fails :done_in_future("claims")
  expect with_done("reserves", "2027-01-12") fails :ahead_of_supplier("reserves", "premiums", _)
  expect with_done("claims", "2027-01-10") fails :ahead_of_supplier("reserves", "claims", _)
}

test "progress at the edge of what can have happened is accepted" {
  expect with_done("close", "2026-12-31") succeeds
  expect with_done("claims", "2027-01-13") succeeds
  expect with_done("close", "2027-01-11") succeeds
  expect with_done("close", "2027-01-12") fails :ahead_of_supplier("close", "premiums", _)
}

fn with_done(job: Str, date: Str) -> Plan {
  catch_up(insurer(), outage("2027-01-12", "2027-01-13", [(job, date)]))
}
