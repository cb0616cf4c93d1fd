// Run rules, which say on which nights a job is due.
import ./calendars { Calendar, Weekdays }
import ./days { Day, Span }

// A place in a month, counting from 1.
pub type Nth = Int where 1 <= it <= 31

// The last three are due exactly once in every month. If a month has too few days or workdays, they
// take the nearest that it has, and if it has no workdays at all, its last day.
pub type Rule =
  | daily
  | every_workday
  | weekly(Weekdays)
  | day_of_month(Nth)
  | workday(Nth)
  | workday_from_end(Nth)

// Lists the nights of `period` on which the rule is due, in order. They needn't be workdays.
pub fn Rule.due_nights(self, calendar: Calendar, period: Span) -> List<Day> {
  var nights = List<Day>(), month = days.month_of(period.first)
  loop {
    nights.extend(@due_in_month(calendar, month).filter(night => period.has(night)))
    if month.last >= period.last { return nights }
    month = days.month_of(month.last + 1)
  }
}

fn Rule.due_in_month(self, calendar: Calendar, month: Span) -> List<Day> {
  match self {
    :daily => month.days()
    :every_workday => calendar.workdays(month)
    :weekly(weekdays) => month.days().filter(day => weekdays.has(calendars.weekday_of(day)))
    :day_of_month(nth) => [min(month.first + nth - 1, month.last)]
    :workday(nth) => [calendar.workdays(month).first_items(nth).last() else month.last]
    :workday_from_end(nth) => [calendar.workdays(month).last_items(nth).first() else month.last]
  }
}
