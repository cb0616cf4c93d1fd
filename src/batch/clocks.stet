// Finds the business date at a moment.
pub module

import time
import zone
import ./days { Day }

// How far a local date can be ahead of UTC's, since a zone's offset may be a week and two hours.
const max_days_ahead = 8

// A business date begins when the zone's clocks first reach `changes_at` on that calendar date. So
// with a change at 06:00, Tuesday 02:00 still belongs to Monday's night.
pub data BusinessClock { zone: zone.Zone, changes_at: time.TimeOfDay }

// Returns none if the business date is outside the years 0 to 9999.
pub fn BusinessClock.date_at(self, now: Moment) -> Day? {
  // It's the last date that has begun.
  claim if result is some(day) { @beginning(day) <= now }
  claim every day: Day {
    if @beginning(day) <= now {
      if result is some(found) { day <= found } else { now >= @beginning(days.last_day) + 24h }
    }
  }

  // This compares moments and not clock readings, since a clock that's set back past the hour of
  // the change would otherwise bring back the day before. It may even be set back past midnight.
  var day: Day = min(time.date(now).day_number() + max_days_ahead, days.last_day)
  while @beginning(day) > now { day = try Day.of(day - 1) }

  // The last date has no next one whose beginning could end it.
  if day == days.last_day and now >= @beginning(day) + 24h { return none }
  day
}

pub proof fn never_goes_backward(clock: BusinessClock, earlier: Moment, later: Moment) {
  require earlier <= later
  claim if clock.date_at(earlier) is some(before) and clock.date_at(later) is some(after) {
    before <= after
  }
}

// Returns the moment at which a business date begins.
pub fn BusinessClock.beginning(self, day: Day) -> Moment {
  claim never panics
  claim result.ms() > (day - max_days_ahead) * 86_400_000

  // If the clocks ever show the hour of the change on that date, it's the first time that they do.
  spec wall = zone.LocalTime { date: days.date_of(day), time: @changes_at }
  claim if 0 < wall.date.year < 9999 {
    every moment: Moment {
      if @zone.shows(moment, wall) { @zone.shows(result, wall) and result <= moment }
    }
  }

  match @zone.to_moment(zone.LocalTime { date: days.date_of(day), time: @changes_at }) {
    :unique(moment) | :ambiguous(moment, _) => moment
    // A zone doesn't list its jumps after UTC's year 9999, so there this goes by the old offset.
    :skipped(before_jump, by_old_offset) => @zone.next_change(before_jump) else by_old_offset
  }
}
