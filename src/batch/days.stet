// Dates as numbers, and spans of them.
pub module

import time

// A date, as `time.Date.day_number` counts it. A night is named by its business date.
pub type Day = time.DayNumber

// December 31, 9999.
pub const last_day = 2_932_896

pub fn date_of(day: Day) -> time.Date {
  claim result.day_number() == day

  time.Date.from_day_number(day)
}

pub fn is_same_month(a: Day, b: Day) -> Bool {
  claim result == (month_start(a) == month_start(b))

  date_of(a).year_month() == date_of(b).year_month()
}

// The first date of the month that `day` is in.
pub spec fn month_start(day: Int) -> Int {
  opaque
  day - time.date_of_epoch_day(day).day + 1
}

// The last date of the month that `day` is in.
pub spec fn month_end(day: Int) -> Int {
  opaque
  date = time.date_of_epoch_day(day)
  month_start(day) + time.days_in_month(date.year, date.month) - 1
}

// Every date is in just one month.
pub proof fn months_tile(a: Day, b: Day) {
  claim month_start(a) <= a <= month_end(a) <= last_day
  claim (month_start(a) <= b <= month_end(a)) == (month_start(b) == month_start(a))
  claim if month_start(b) == month_start(a) { month_end(b) == month_end(a) }

  time.date_round_trip_from_day(a)
  time.date_round_trip_from_day(b)
  time.epoch_day_is_monotonic(time.date_of_epoch_day(a), time.date_of_epoch_day(b))
}

// The dates from `first` to `last`, including both.
pub data Span { first: Day, last: Day } where first <= last

pub fn Span.has(self, day: Int) -> Bool { @first <= day <= @last }

pub fn Span.overlaps(self, other: Span) -> Bool {
  claim result == any day in @first..@last + 1 { other.has(day) }

  @first <= other.last and other.first <= @last
}

pub fn Span.days(self) -> List<Day> {
  claim result.size == @last - @first + 1 and every i, day in result { day == @first + i }

  List.filled_by(@last - @first + 1, i => @first + i)
}

pub Span is Shown {
  fn text(self) -> Text {
    if @first == @last { "{date_of(@first)}" } else { "{date_of(@first)}..{date_of(@last)}" }
  }
}

pub Span is FromText {
  misfit = "must be a date or a span, such as 2027-01-09..2027-01-11"

  fn read(text: Str) -> Span? {
    (before, after) = text.cut_text("..")
    first = (try time.Date.parse(before)).day_number()
    last = if after is some(date) { (try time.Date.parse(date)).day_number() } else { first }
    if first <= last { Span { first, last } } else { none }
  }
}

// Returns the whole month that `day` is in.
pub fn month_of(day: Day) -> Span {
  claim result.first == month_start(day) and result.last == month_end(day)

  month = date_of(day).year_month()
  Span { first: month.first_day().day_number(), last: month.last_day().day_number() }
}

// A date that's the last of its month.
pub type MonthEnd { pub readonly day: Day }
  claim @day == month_end(@day)

pub MonthEnd is Equal

pub data NotMonthEnd { day: Day }

pub NotMonthEnd is Shown {
  fn text(self) -> Text { "{date_of(@day)} isn't the last day of a month" }
}

pub fn MonthEnd.new(day: Day) -> MonthEnd fails NotMonthEnd {
  claim succeeds == (day == month_end(day))
  claim if succeeds { result.day == day }

  if day != month_of(day).last { fail NotMonthEnd { day } }
  MonthEnd { day }
}
