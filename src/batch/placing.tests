import ./calendars { Calendar }
import ./helpers { premiums, span }

// Returns the runs of the last job.
fn runs(listed: [Job], first: Str, last: Str) -> List<Text> {
  nights = span(first, last)
  placed = place_all(Schedule(nights.first, listed), listed.map(_ => Int(nights.first)), nights)
  placed[listed.size - 1].runs.map(run => "{run.dates} on {days.date_of(run.night)}")
}

fn reserves() -> Job { Job { name: "reserves", rule: :daily, needs: ["premiums"] } }

test "a daily job's weekend is held until the premiums are collected" {
  expect runs([premiums(), reserves()], "2027-01-08", "2027-01-11") == [
    "2027-01-08 on 2027-01-08",
    "2027-01-09 on 2027-01-11",
    "2027-01-10 on 2027-01-11",
    "2027-01-11 on 2027-01-11",
  ]
}

test "a run isn't placed until its supplier is due" {
  expect runs([premiums(), reserves()], "2027-01-08", "2027-01-10") == ["2027-01-08 on 2027-01-08"]
}

test "a held run still keeps to its own calendar" {
  weekly = Job { name: "weekly", rule: :weekly([:sat]) }
  expect runs([weekly, Job { ..premiums(), needs: ["weekly"] }], "2027-01-15", "2027-01-16")
    == ["2027-01-15 on 2027-01-19"]
}

test "a run that's due on a holiday goes on the next workday" {
  expect runs([Job { ..premiums(), rule: :weekly([:mon]) }], "2027-01-12", "2027-01-18")
    == ["2027-01-12..2027-01-18 on 2027-01-19"]
}

test "a run that no night is left for is a failure" {
  job = Job { name: "last", rule: :daily, calendar: Calendar { weekdays: [:mon] } }
  expect runs([job], "9999-12-28", "9999-12-28") fails NoWorkdayLeft { job: "last" }
}
