start 2027-01-01
date changes at 06:00 America/New_York

# This isn't a real bank's calendar. It's valid through 2027, but lists only January's holidays.
calendar banking
  workdays mon tue wed thu fri
  holidays 2027-01-01 2027-01-18  # repeat this line for more
  valid through 2027-12-31  # move this on when the next year's holidays are listed

job premiums
  follows banking
  runs every workday
  respects month ends

job claims
  runs daily

job reserves
  runs daily
  needs premiums claims

job close
  follows banking
  runs on workday 3
  covers through previous month
  needs premiums
