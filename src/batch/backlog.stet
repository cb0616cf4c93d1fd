// What's left to run, going by a record.
pub module

import ./days { Span }
import ./plans { NoWorkdayLeft, Plan }
import ./records { Record }
import ./schedules { CalendarExpired }

// Plans what's left to run tonight.
pub fn tonight(record: Record) -> Plan fails CalendarExpired | NoWorkdayLeft {
  nights = Span { first: record.tonight, last: record.tonight }
  var plan = Plan.resume(record.schedule, first_uncovered(record), nights)
  plan.link_to(record.histories)
  plan
}

fn first_uncovered(record: Record) -> List<Int> { record.histories.map(history => history.end) }
