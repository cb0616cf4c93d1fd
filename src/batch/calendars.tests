import ./helpers { banking, day, span }

expect weekday_of(day("2027-01-04")) == :mon
expect weekday_of(day("1969-12-28")) == :sun

test "the next workday skips a weekend and a holiday" {
  expect banking().next_workday(day("2027-01-15")) == day("2027-01-15")
  expect banking().next_workday(day("2027-01-16")) == day("2027-01-19")
}

test "there's no workday after the year 9999" {
  expect Calendar { weekdays: [:mon] }.next_workday(day("9999-12-28")) is none
  expect Calendar {}.next_workday(day("9999-12-31")) == day("9999-12-31")
}

test "a span's workdays leave out weekends and holidays" {
  expect banking().workdays(span("2026-12-31", "2027-01-05"))
    == [day("2026-12-31"), day("2027-01-04"), day("2027-01-05")]
}
