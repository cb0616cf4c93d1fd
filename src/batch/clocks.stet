// Finds the business date at a moment.
import time
import zone
import ./days { Day }

// A business date begins when the zone's clocks first reach `changes_at` on that calendar date. So
// with a change at 06:00, Tuesday 02:00 still belongs to Monday's night.
pub data BusinessClock { zone: zone.Zone, changes_at: time.TimeOfDay }

// Returns none if the business date is outside the years 0 to 9999.
pub fn BusinessClock.date_at(self, now: Moment) -> Day? {
  // This compares moments and not clock readings, since a clock that's set back past the hour of
  // the change would otherwise bring back the day before. It may even be set back past midnight.
  var day = @zone.to_local(now).date.day_number()
  if day < days.last_day { day += 1 }
  while @beginning(day) > now { day = try Day.of(day - 1) }

  // The last date has no next one whose beginning could end it.
  if day == days.last_day and now >= @beginning(day) + 24h { return none }
  day
}

// Returns the moment at which a business date begins.
pub fn BusinessClock.beginning(self, day: Day) -> Moment {
  match @zone.to_moment(zone.LocalTime { date: days.date_of(day), time: @changes_at }) {
    :unique(moment) | :ambiguous(moment, _) => moment
    :skipped(before_jump, _) => @zone.next_change(before_jump) else panic("the clocks jump there")
  }
}
