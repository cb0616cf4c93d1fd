import ./helpers { day, insurer, insurer_through }
import ./jobs { Job }

fn run(line: Str) -> FinishedRun {
  [night, job, dates] = line.words().list() else panic("a test's runs have three words")
  FinishedRun { night: day(night), job, dates: Span.read(dates) else panic("its dates are valid") }
}

// January 11 is a Monday, so the weekend's reserves were still waiting for its premiums.
test "a record begins where the nights before it left each job" {
  expect begin(insurer(), day("2027-01-11")) == [
    :covered("premiums", day("2027-01-08")),
    :covered("claims", day("2027-01-10")),
    :covered("reserves", day("2027-01-08")),
    :covered("close", day("2026-12-31")),
  ]
}

test "a record may begin on the day after a calendar's last, but no later" {
  schedule = insurer_through("2027-01-31")
  expect begin(schedule, day("2027-02-01")) == begin(insurer(), day("2027-02-01"))
  expect begin(schedule, day("2027-02-02")) fails CalendarExpired { .. }
}

test "a record may begin before the schedule, or when time does" {
  expect begin(insurer(), day("0000-01-01"))[1] == :covered("claims", day("2026-12-31"))

  first = day("0000-01-01")
  schedule = Schedule(first, [Job { name: "a", rule: :daily }])
  expect begin(schedule, first).is_empty()
  expect begin(schedule, first + 1) == [:covered("a", first)]
}
