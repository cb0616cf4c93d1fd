// Calendars, which say on which nights a job may run.
import ./days { Day, Span }

pub type Weekday = mon | tue | wed | thu | fri | sat | sun

pub fn weekday_of(day: Day) -> Weekday { Weekday.all[days.date_of(day).weekday() - 1] }

pub type Weekdays = List<Weekday> where it.size > 0

// A calendar is open on its weekdays, apart from its holidays. By default it's always open.
pub data Calendar {
  weekdays: Weekdays = [:mon, :tue, :wed, :thu, :fri, :sat, :sun],
  holidays: Set<Day> = Set(),
}

pub fn Calendar.is_workday(self, day: Day) -> Bool {
  @weekdays.has(weekday_of(day)) and not @holidays.has(day)
}

// Returns the first workday on or after `earliest`, or none if the year 9999 ends first.
pub fn Calendar.next_workday(self, earliest: Day) -> Day? {
  claim if result is some(found) { earliest <= found and @is_workday(found) }
  claim every day in earliest..(result else days.last_day + 1) { not @is_workday(day) }

  for day in earliest..days.last_day + 1 {
    if @is_workday(day) { return day }
  }

  none
}

// Lists the workdays of a span, in order.
pub fn Calendar.workdays(self, span: Span) -> List<Day> {
  span.days().filter(day => @is_workday(day))
}
