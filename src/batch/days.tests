import ./helpers { day, span }

expect last_day == day("9999-12-31")

test "a month runs from its first day to its last" {
  expect month_of(day("2027-02-10")) == span("2027-02-01", "2027-02-28")
  expect month_of(day("2028-02-29")) == span("2028-02-01", "2028-02-29")
  expect month_of(day("0000-01-01")) == span("0000-01-01", "0000-01-31")
  expect month_of(day("9999-12-31")) == span("9999-12-01", "9999-12-31")
}

test "the same month of another year is another month" {
  expect is_same_month(day("2027-01-01"), day("2027-01-31"))
  expect not is_same_month(day("2027-01-31"), day("2027-02-01"))
  expect not is_same_month(day("2027-01-31"), day("2028-01-31"))
}

test "only a month's last day is a month end" {
  last = day(each("2027-02-28", "2028-02-29", "0000-01-31", "9999-12-31"))
  expect MonthEnd(last).day == last
  other = day(each("2028-02-28", "2027-12-30", "2027-01-01"))
  expect MonthEnd(other) fails NotMonthEnd { .. }
}

test "a span of one day prints as that date" {
  expect span("2027-01-09", "2027-01-09").text() == "2027-01-09"
  expect span("2027-01-09", "2027-01-11").text() == "2027-01-09..2027-01-11"
}
