import ./helpers { banking, premiums, span }

fn portions(job: Job, first: Str, last: Str) -> List<Text> {
  job.portions(span(first, last)).map(portion => "{portion.dates} due {days.date_of(portion.due)}")
}

test "the run after a long weekend covers it" {
  expect portions(premiums(), "2027-01-15", "2027-01-19")
    == ["2027-01-15 due 2027-01-15", "2027-01-16..2027-01-19 due 2027-01-19"]
}

test "a month end splits a run only if the job respects month ends" {
  expect portions(premiums(), "2027-01-30", "2027-02-01")
    == ["2027-01-30..2027-02-01 due 2027-02-01"]

  expect portions(Job { ..premiums(), respects_month_ends: true }, "2027-01-30", "2027-02-01")
    == ["2027-01-30..2027-01-31 due 2027-02-01", "2027-02-01 due 2027-02-01"]
}

test "a run may stop at the day before" {
  expect portions(Job { ..premiums(), cutoff: :previous_day }, "2027-01-07", "2027-01-11")
    == ["2027-01-07 due 2027-01-08", "2027-01-08..2027-01-10 due 2027-01-11"]
}

test "the close covers the month before, and has nothing to do in its first month" {
  close = Job { name: "close", rule: :workday(3), calendar: banking(), cutoff: :previous_month }
  expect portions(close, "2027-01-01", "2027-03-03")
    == ["2027-01-01..2027-01-31 due 2027-02-03", "2027-02-01..2027-02-28 due 2027-03-03"]
}

test "there's no date before the year 0" {
  job = Job { name: "a", rule: :daily, cutoff: each(Cutoff.previous_day, Cutoff.previous_month) }
  expect portions(job, "0000-01-01", "0000-01-01").is_empty()
}
