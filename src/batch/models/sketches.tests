// Generates sound lists of jobs, and the dates around them.
import time { Date }
import ../calendars { Calendar, Weekdays }
import ../jobs { Cutoff, Job }
import ../rules { Rule }

// A number of days from the start. It reaches across a year's end and a leap day.
pub type Offset = Int where 0 <= it <= 120

pub fn plus(date: Date, count: Int) -> Date { date.plus_days(count) else panic("it's near 2027") }

pub fn date_at(offset: Int) -> Date { plus(Date { year: 2027, month: 11, day: 20 }, offset) }

// A job to generate. A closure is a run of holidays, which may take in a whole month. Jobs are
// listed by their `place`, so one may come before its suppliers.
pub data Sketch {
  place: u8,
  rule: Rule,
  weekdays: Weekdays,
  closures: Few<Closure>,
  cutoff: Cutoff,
  respects_month_ends: Bool,
  needs: Few<u8>,
}

pub data Closure { from: Offset, length: Length }
pub type Length = Int where 1 <= it <= 45
pub type Few<T> = List<T> where it.size <= 3
pub type Sketches = List<Sketch> where 2 <= it.size <= 5

pub fn jobs_of(sketches: [Sketch]) -> List<Job> {
  positions = List.filled_by(sketches.size, i => i).sorted_by(i => sketches[i].place)
  positions.map(i => {
    sketch = sketches[i]
    holidays = sketch.closures.flat_map(closure => {
      List.filled_by(closure.length, k => date_at(closure.from + k).day_number())
    })

    Job {
      name: "job{i}",
      rule: sketch.rule,
      calendar: Calendar { weekdays: sketch.weekdays, holidays: Set.of(holidays) },
      cutoff: sketch.cutoff,
      respects_month_ends: sketch.respects_month_ends,
      needs: if i == 0 { [] } else { sketch.needs.map(need => "job{Int(need) % i}") },
    }
  })
}
