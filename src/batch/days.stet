// Dates as numbers, and spans of them.
import time

// A date, as `time.Date.day_number` counts it. A night is named by its business date.
pub type Day = time.DayNumber

// December 31, 9999.
pub const last_day = 2_932_896

pub fn date_of(day: Day) -> time.Date { time.Date.from_day_number(day) }

pub fn is_same_month(a: Day, b: Day) -> Bool { date_of(a).year_month() == date_of(b).year_month() }

// The dates from `first` to `last`, including both.
pub data Span { first: Day, last: Day } where first <= last

pub fn Span.has(self, day: Int) -> Bool { @first <= day <= @last }

pub fn Span.overlaps(self, other: Span) -> Bool { @first <= other.last and other.first <= @last }

pub fn Span.days(self) -> List<Day> { List.filled_by(@last - @first + 1, i => @first + i) }

pub Span is Shown {
  fn text(self) -> Text {
    if @first == @last { "{date_of(@first)}" } else { "{date_of(@first)}..{date_of(@last)}" }
  }
}

// Returns the whole month that `day` is in.
pub fn month_of(day: Day) -> Span {
  month = date_of(day).year_month()
  Span { first: month.first_day().day_number(), last: month.last_day().day_number() }
}
