// Calendars, which say on which nights a job may run.
pub module

import ./days { Day, MonthEnd, Span }

pub type Weekday = mon | tue | wed | thu | fri | sat | sun

pub fn weekday_of(day: Day) -> Weekday {
  claim falls_on(day, result)

  Weekday.all[days.date_of(day).weekday() - 1]
}

// Day 0, which is January 1, 1970, was a Thursday.
pub spec fn falls_on(day: Int, weekday: Weekday) -> Bool {
  Int(weekday) == (day + Int(Weekday.thu)).floor_mod(7)
}

pub type Weekdays = List<Weekday> where it.size > 0

// A calendar is open on its weekdays, apart from its holidays. By default it's always open.
pub data Calendar {
  weekdays: Weekdays = [:mon, :tue, :wed, :thu, :fri, :sat, :sun],
  holidays: Set<Day> = Set(),
  // The last date for which it can be trusted. It ends a month, since rules count a whole month's
  // workdays. It has no say in which dates are workdays.
  valid_through: MonthEnd? = none,
}

pub spec fn Calendar.is_open(self, day: Int) -> Bool {
  opaque
  @weekdays.any(weekday => falls_on(day, weekday))
    and not (Day.of(day) is some(date) and @holidays.has(date))
}

// The number of workdays in `first..end`.
pub spec fn Calendar.open_days(self, first: Int, end: Int) -> Int {
  range_list(first, end).count(day => @is_open(day))
}

// The calendars are the same, apart from their last dates.
pub spec fn Calendar.is_like(self, other: Calendar) -> Bool {
  identical(other, Calendar { ..self, valid_through: other.valid_through })
}

pub fn Calendar.is_workday(self, day: Day) -> Bool {
  claim result == @is_open(day)

  @weekdays.has(weekday_of(day)) and not @holidays.has(day)
}

// Returns the first workday on or after `earliest`, or none if the year 9999 ends first.
pub fn Calendar.next_workday(self, earliest: Day) -> Day? {
  claim if result is some(found) { earliest <= found and @is_workday(found) }
  claim every day in earliest..(result else days.last_day + 1) { not @is_workday(day) }

  for day in earliest..days.last_day + 1 {
    if @is_workday(day) { return day }
  }

  none
}

// `found` is the workdays in `first..end`, in order.
pub spec fn Calendar.are_workdays(self, found: [Day], first: Int, end: Int) -> Bool {
  found.size == @open_days(first, end)
    and (every i, day in found {
      first <= day < end and @is_open(day) and @open_days(first, day) == i
    })
    and (every k, later in found {
      every i in 0..k { found[i] < later }
    })
    and every day in first..end {
      if @is_open(day) {
        any kept in found { kept == day }
      }
    }
}

// Lists the workdays of a span, in order.
pub fn Calendar.workdays(self, span: Span) -> List<Day> {
  claim @are_workdays(result, span.first, span.last + 1)

  proof filters_workdays(self, span.days(), span.first)
  span.days().filter(day => @is_workday(day))
}

proof fn filters_workdays(calendar: Calendar, dates: [Day], first: Int) {
  require every i, day in dates { day == first + i }
  claim calendar.are_workdays(
    dates.filter(day => calendar.is_workday(day)),
    first,
    first + dates.size,
  )

  if dates.last() is some(last) { filters_workdays(calendar, dates[..dates.size - 1], first) }
}
