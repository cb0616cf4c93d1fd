import time
import ./calendars { Calendar }
import ./days { Day, MonthEnd, Span }
import ./jobs { Job }
import ./record_files
import ./records { Record }
import ./schedules { Schedule }

pub fn day(text: Str) -> Day {
  date = time.Date.parse(text) else panic("a test's dates are valid")
  date.day_number()
}

pub fn span(first: Str, last: Str) -> Span { Span { first: day(first), last: day(last) } }

// Monday to Friday. In 2027, January 1 is a Friday and January 18 is a Monday.
pub fn banking() -> Calendar {
  Calendar {
    weekdays: [:mon, :tue, :wed, :thu, :fri],
    holidays: Set.of([day("2027-01-01"), day("2027-01-18")]),
    valid_through: MonthEnd(day("2027-12-31")),
  }
}

// Unlike the insurer's, it doesn't respect month ends.
pub fn premiums() -> Job {
  Job { name: "premiums", rule: :every_workday, calendar: banking() }
}

// The spec's insurer, from 2027 on, with a daily job that needs the premiums too.
pub fn insurer() -> Schedule {
  Schedule(day("2027-01-01"), [
    Job { name: "premiums", rule: :every_workday, calendar: banking(), respects_month_ends: true },
    Job { name: "claims", rule: :daily },
    Job { name: "reserves", rule: :daily, needs: ["premiums", "claims"] },
    Job {
      name: "close",
      rule: :workday(3),
      calendar: banking(),
      cutoff: :previous_month,
      needs: ["premiums"],
    },
  ])
}

// The insurer, with another last date for the calendar of its close alone.
pub fn insurer_through(last_date: Str) -> Schedule {
  var listed = insurer().jobs
  listed[3].calendar.valid_through = MonthEnd(day(last_date))
  Schedule(day("2027-01-01"), listed)
}

// The insurer's record, from the lines of its file.
pub fn record_on(tonight: Str, lines: [Str]) -> Record {
  record_files.parse(lines.join("\n") + "\n", insurer(), day(tonight))
}
