import time
import ./calendars { Calendar }
import ./days { Day, Span }

pub fn day(text: Str) -> Day {
  date = time.Date.parse(text) else panic("a test's dates are valid")
  date.day_number()
}

pub fn span(first: Str, last: Str) -> Span { Span { first: day(first), last: day(last) } }

// Monday to Friday. In 2027, January 1 is a Friday and January 18 is a Monday.
pub fn banking() -> Calendar {
  Calendar {
    weekdays: [:mon, :tue, :wed, :thu, :fri],
    holidays: Set.of([day("2027-01-01"), day("2027-01-18")]),
  }
}
