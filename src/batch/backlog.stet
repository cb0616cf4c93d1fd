// What's left to run, going by a record.
pub module

import ./days { Span }
import ./outages
import ./plans { NoWorkdayLeft, Plan }
import ./records { Record }
import ./schedules { CalendarExpired }

// Plans the nights from tonight until every job is back where the ordinary plan has it.
pub fn catch_up(record: Record) -> Plan fails CalendarExpired | NoWorkdayLeft {
  var plan = outages.catch_up_from(record.schedule, first_uncovered(record), record.tonight)
  plan.link_to(record.histories)
  plan
}

// Plans the first night of the catch-up, even if a calendar would end before that's over.
pub fn tonight(record: Record) -> Plan fails CalendarExpired | NoWorkdayLeft {
  nights = Span { first: record.tonight, last: record.tonight }
  var plan = Plan.resume(record.schedule, first_uncovered(record), nights)
  plan.link_to(record.histories)
  plan
}

fn first_uncovered(record: Record) -> List<Int> { record.histories.map(history => history.end) }
