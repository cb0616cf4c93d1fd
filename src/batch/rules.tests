import ./helpers { banking, span }

fn due(rule: Rule, calendar: Calendar, first: Str, last: Str) -> Text {
  rule.due_nights(calendar, span(first, last)).map(night => "{days.date_of(night)}").join(" ")
}

test "a daily rule is due on closed days, and a workday rule isn't" {
  expect due(:daily, banking(), "2026-12-31", "2027-01-02") == "2026-12-31 2027-01-01 2027-01-02"
  expect due(:every_workday, banking(), "2026-12-31", "2027-01-04") == "2026-12-31 2027-01-04"
}

test "a weekly rule is due on a holiday too" {
  expect due(:weekly([:sat, :mon]), banking(), "2027-01-12", "2027-01-23")
    == "2027-01-16 2027-01-18 2027-01-23"
}

test "workdays are counted from the month's edge, wherever the period begins" {
  expect due(:workday(3), banking(), "2027-01-05", "2027-03-02") == "2027-01-06 2027-02-03"
  expect due(:workday_from_end(1), banking(), "2027-01-01", "2027-02-28") == "2027-01-29 2027-02-26"
  expect due(:workday_from_end(2), banking(), "2027-01-01", "2027-01-28") == "2027-01-28"
}

test "a short month isn't skipped" {
  expect due(:day_of_month(31), banking(), "2028-01-01", "2028-04-30")
    == "2028-01-31 2028-02-29 2028-03-31 2028-04-30"

  expect due(:workday(23), banking(), "2027-01-01", "2027-01-31") == "2027-01-29"
  expect due(:workday_from_end(23), banking(), "2027-01-01", "2027-01-31") == "2027-01-04"
}

test "a month with no workdays is due on its last day" {
  closed = Calendar { holidays: Set.of(span("2027-08-01", "2027-08-31").days()) }
  rule = each(Rule.workday(3), Rule.workday_from_end(3))
  expect due(rule, closed, "2027-08-01", "2027-08-31") == "2027-08-31"
}

expect due(:daily, banking(), "9999-12-31", "9999-12-31") == "9999-12-31"
