import tzdata

fn clock(name: Str, changes_at: Str) -> BusinessClock {
  BusinessClock {
    zone: tzdata.load(name) else panic("that's a zone"),
    changes_at: time.TimeOfDay.parse(changes_at) else panic("that's a time of day"),
  }
}

fn moment(text: Str) -> Moment { time.parse(text) else panic("that's a timestamp") }

fn BusinessClock.shows(self, now: Str) -> Text {
  @date_at(moment(now)).map(day => "{days.date_of(day)}") else "none"
}

test "the small hours belong to the night before" {
  new_york = clock("America/New_York", "06:00")
  expect new_york.shows("2027-01-07T23:00:00-05:00") == "2027-01-07"
  expect new_york.shows("2027-01-08T05:59:59.999-05:00") == "2027-01-07"
  expect new_york.shows("2027-01-08T06:00:00-05:00") == "2027-01-08"
  expect new_york.shows("2027-07-08T10:00:00Z") == "2027-07-08"
}

test "an evening change begins that day's date" {
  tokyo = clock("Asia/Tokyo", "18:00")
  expect tokyo.shows("2027-01-07T17:59:00+09:00") == "2027-01-06"
  expect tokyo.shows("2027-01-07T18:00:00+09:00") == "2027-01-07"
}

test "if the clocks skip the hour, the date changes as they jump" {
  new_york = clock("America/New_York", "02:30")
  expect new_york.shows("2027-03-14T01:59:59-05:00") == "2027-03-13"
  expect new_york.shows("2027-03-14T03:00:00-04:00") == "2027-03-14"
}

test "if the clocks repeat the hour, the date changes the first time" {
  new_york = clock("America/New_York", "01:30")
  expect new_york.shows("2027-11-07T01:29:00-04:00") == "2027-11-06"
  expect new_york.shows("2027-11-07T01:30:00-04:00") == "2027-11-07"
  expect new_york.shows("2027-11-07T01:00:00-05:00") == "2027-11-07"
}

// St John's set its clocks back from 00:01 to 23:01, and Samoa skipped December 30, 2011.
test "the business date never goes backward, and keeps up with the clock" {
  name = each("America/New_York", "America/St_Johns", "Pacific/Apia", "Australia/Lord_Howe")
  business = clock(name, each("00:00", "01:30", "02:00", "02:15", "23:30"))
  var change = moment("2009-01-01T00:00:00Z")
  for _ in 0..8 {
    change = business.zone.next_change(change) else panic("these zones have summer time")
    var previous = Int.min_value()
    for quarter in -120..120 {
      now = change + 15m * quarter
      day = business.date_at(now) else panic("it's in range")
      expect previous <= day
      expect business.beginning(day) <= now < business.beginning(day + 1)
      previous = day
    }
  }
}

test "there's no business date outside the years 0 to 9999" {
  utc = clock("UTC", "06:00")
  expect utc.shows("0000-01-01T05:00:00Z") == "none"
  expect utc.shows("9999-12-31T23:59:59Z") == "9999-12-31"
  expect clock("Asia/Tokyo", "06:00").shows("9999-12-31T23:59:59Z") == "none"
}
