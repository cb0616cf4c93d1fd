// Run rules, which say on which nights a job is due.
pub module

import ./calendars { Calendar, Weekdays }
import ./days { Day, Span }

// A place in a month, counting from 1.
pub type Nth = Int where 1 <= it <= 31

// The last three are due exactly once in every month. If a month has too few days or workdays, they
// take the nearest that it has, and if it has no workdays at all, its last day.
pub type Rule =
  | daily
  | every_workday
  | weekly(Weekdays)
  | day_of_month(Nth)
  | workday(Nth)
  | workday_from_end(Nth)

// Whether the rule asks for a run on this night.
pub spec fn Rule.is_due(self, calendar: Calendar, night: Int) -> Bool {
  opaque
  (first, last) = (days.month_start(night), days.month_end(night))
  is_open = calendar.is_open(night)
  in_month = calendar.open_days(first, last + 1)
  earlier = calendar.open_days(first, night)
  match self {
    :daily => true
    :every_workday => is_open
    :weekly(weekdays) => weekdays.any(weekday => calendars.falls_on(night, weekday))
    :day_of_month(nth) => night - first + 1 == min(nth, last - first + 1)
    :workday(nth) => if in_month == 0 {
      night == last
    } else {
      is_open and earlier + 1 == min(nth, in_month)
    }
    :workday_from_end(nth) => if in_month == 0 {
      night == last
    } else {
      is_open and in_month - earlier == min(nth, in_month)
    }
  }
}

// `nights` is those in `first..end` on which the rule is due, in order.
pub spec fn Rule.are_due_nights(
  self,
  calendar: Calendar,
  nights: [Day],
  first: Int,
  end: Int,
) -> Bool {
  (every night in nights { first <= night < end and @is_due(calendar, night) })
    and (every k, later in nights {
      every i in 0..k { nights[i] < later }
    })
    and every night in first..end {
      if @is_due(calendar, night) {
        any listed in nights { listed == night }
      }
    }
}

// Lists the nights of `period` on which the rule is due, in order. They needn't be workdays.
pub fn Rule.due_nights(self, calendar: Calendar, period: Span) -> List<Day> {
  claim @are_due_nights(calendar, result, period.first, period.last + 1)

  var nights = List<Day>(), month = days.month_of(period.first)

  // A month's first date is in that same month.
  proof days.months_tile(period.first, month.first)
  loop {
    invariant is_month(month) and period.first <= month.last and month.first <= period.last
    invariant @are_due_nights(calendar, nights, period.first, month.first)

    nights.extend(@due_in_month(calendar, month).filter(night => period.has(night)))
    if month.last >= period.last { return nights }
    spec previous = month
    month = days.month_of(month.last + 1)
    proof days.months_tile(previous.last + 1, previous.last)
    proof days.months_tile(previous.first, previous.last)
  }
}

spec fn is_month(span: Span) -> Bool {
  span.first == days.month_start(span.first) and span.last == days.month_end(span.first)
}

fn Rule.due_in_month(self, calendar: Calendar, month: Span) -> List<Day> {
  proved require is_month(month)
  claim @are_due_nights(calendar, result, month.first, month.last + 1)

  prove every night in month.first..month.last + 1 {
    days.month_start(night) == month.first and days.month_end(night) == month.last
  } by {
    days.months_tile(month.first, night)
  }

  prove every night in month.first..month.last + 1 { month.days()[night - month.first] == night }

  match self {
    :daily => month.days()
    :every_workday => calendar.workdays(month)
    :weekly(weekdays) => month.days().filter(day => weekdays.has(calendars.weekday_of(day)))
    :day_of_month(nth) => [min(month.first + nth - 1, month.last)]
    :workday(nth) => [calendar.workdays(month).first_items(nth).last() else month.last]
    :workday_from_end(nth) => [calendar.workdays(month).last_items(nth).first() else month.last]
  }
}
