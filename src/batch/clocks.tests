import tzdata

fn clock(name: Str, changes_at: Str) -> BusinessClock {
  BusinessClock {
    zone: tzdata.load(name) else panic("that's a zone"),
    changes_at: time.TimeOfDay.parse(changes_at) else panic("that's a time of day"),
  }
}

fn moment(text: Str) -> Moment { time.parse(text) else panic("that's a timestamp") }

fn BusinessClock.shows(self, now: Str) -> Text {
  @date_at(moment(now)).map(day => "{days.date_of(day)}") else "none"
}

test "the small hours belong to the night before" {
  new_york = clock("America/New_York", "06:00")
  expect new_york.shows("2027-01-07T23:00:00-05:00") == "2027-01-07"
  expect new_york.shows("2027-01-08T05:59:59.999-05:00") == "2027-01-07"
  expect new_york.shows("2027-01-08T06:00:00-05:00") == "2027-01-08"
  expect new_york.shows("2027-07-08T10:00:00Z") == "2027-07-08"
}

test "an evening change begins that day's date" {
  tokyo = clock("Asia/Tokyo", "18:00")
  expect tokyo.shows("2027-01-07T17:59:00+09:00") == "2027-01-06"
  expect tokyo.shows("2027-01-07T18:00:00+09:00") == "2027-01-07"
}

test "if the clocks skip the hour, the date changes as they jump" {
  new_york = clock("America/New_York", "02:30")
  expect new_york.shows("2027-03-14T01:59:59-05:00") == "2027-03-13"
  expect new_york.shows("2027-03-14T03:00:00-04:00") == "2027-03-14"
}

test "if the clocks repeat the hour, the date changes the first time" {
  new_york = clock("America/New_York", "01:30")
  expect new_york.shows("2027-11-07T01:29:00-04:00") == "2027-11-06"
  expect new_york.shows("2027-11-07T01:30:00-04:00") == "2027-11-07"
  expect new_york.shows("2027-11-07T01:00:00-05:00") == "2027-11-07"
}

// St John's set its clocks back from 00:01 to 23:01, and Samoa skipped December 30, 2011.
test "the business date never goes backward, and keeps up with the clock" {
  name = each("America/New_York", "America/St_Johns", "Pacific/Apia", "Australia/Lord_Howe")
  business = clock(name, each("00:00", "01:30", "02:00", "02:15", "23:30"))
  var change = moment("2009-01-01T00:00:00Z")
  for _ in 0..8 {
    change = business.zone.next_change(change) else panic("these zones have summer time")
    var previous = Int.min_value()
    for quarter in -120..120 {
      now = change + 15m * quarter
      day = business.date_at(now) else panic("it's in range")
      expect previous <= day
      expect business.beginning(day) <= now < business.beginning(day + 1)
      previous = day
    }
  }
}

test "in every zone, a date begins as the clocks reach or jump past the hour" {
  end = moment("2200-01-01T00:00:00Z")
  for name in tzdata.names() {
    place = clock(name, "00:00").zone
    var change = moment("1800-01-01T00:00:00Z")
    while place.next_change(change) is some(next) and next < end {
      change = next

      // This is in the skipped hour if the clocks go forward, and else in the repeated one.
      shift = place.offset_at(change).seconds - place.offset_at(change - 1ms).seconds
      hour = reading(place, change) - 1s * shift / 2
      business = BusinessClock { zone: place, changes_at: time.time_of_day(hour) }
      begins = business.beginning(time.date(hour).day_number())
      expect begins <= change and reading(place, begins - 1ms) < hour <= reading(place, begins)
    }
  }
}

// A date that's skipped is never `tonight`, so its runs would be missed. Samoa's was the last.
test "no zone skips a whole business date after 2011" {
  end = moment("2200-01-01T00:00:00Z")
  for name in tzdata.names() {
    place = clock(name, "00:00").zone
    var change = moment("2012-01-01T00:00:00Z")
    while place.next_change(change) is some(next) and next < end {
      change = next
      expect reading(place, change) - reading(place, change - 1ms) < 24h
    }
  }
}

// What the zone's clocks show, as a time in UTC.
fn reading(place: zone.Zone, now: Moment) -> Moment { now + 1s * place.offset_at(now).seconds }

// No real zone has gone back more than a day, but a caller can make one that does.
test "the business date doesn't go backward if the clocks go back two days" {
  jump = moment("2027-01-07T00:00:00Z")
  (east, west) = (
    zone.Offset { seconds: 25 * 3600, name: "E" },
    zone.Offset { seconds: -24 * 3600 - 1800, name: "W" },
  )
  business = BusinessClock {
    ..clock("UTC", "00:00"),
    zone: zone.Zone.from_changes(east, [(jump, west)]),
  }

  expect business.shows("2027-01-06T23:59:59Z") == "2027-01-08"
  expect business.shows("2027-01-07T00:00:00Z") == "2027-01-08"
}

test "there's no business date outside the years 0 to 9999" {
  utc = clock("UTC", "06:00")
  expect utc.shows("0000-01-01T05:00:00Z") == "none"
  expect utc.shows("9999-12-31T23:59:59Z") == "9999-12-31"
  expect clock("Asia/Tokyo", "06:00").shows("9999-12-31T23:59:59Z") == "none"
}

// These clocks go from 22:00 to 23:00 on each December 31, when it's already January in UTC.
test "the last date begins even if the clocks skip its hour after UTC's year 9999" {
  rules = zone.parse_posix("WST5WDT,J365/22,J100") else panic("that's a zone's rule")
  business = BusinessClock { ..clock("UTC", "22:00"), zone: rules }
  expect business.shows("9999-12-31T23:59:59Z") == "9999-12-30"
  expect business.date_at(moment("9999-12-31T23:00:00Z") + 4h) == days.last_day
}
