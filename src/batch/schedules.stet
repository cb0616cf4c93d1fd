// A schedule is a set of jobs whose needs can all be met.
pub module

import graph
import ./days { Day }
import ./jobs { Job }

// A position in a schedule's `jobs`.
pub type JobId = Size

// Jobs come after the jobs that they need. Every job's first run begins at `start`.
pub type Schedule {
  pub readonly start: Day,
  pub readonly jobs: List<Job> = [],
  pub readonly suppliers: List<List<JobId>> = [],  // For each job, the ones that its `needs` name.
} where suppliers.size == jobs.size
  // A name means just one job.
  claim every id, job in @jobs {
    every other in 0..id { @jobs[other].name != job.name }
  }
  claim every id, ids in @suppliers {
    every supplier in ids { supplier < id }
  }
  claim every id, job in @jobs {
    every name in job.needs {
      any supplier in @suppliers[id] { @jobs[supplier].name == name }
    }
  }
  claim every id, job in @jobs {
    every supplier in @suppliers[id] { job.needs.has(@jobs[supplier].name) }
  }

pub type ScheduleError =
  | duplicate_job(Text)
  | unknown_supplier(job: Text, supplier: Text)
  | circular_needs(List<Text>)

pub ScheduleError is Shown {
  fn text(self) -> Text {
    match self {
      :duplicate_job(name) => "there are two jobs named {name}"
      :unknown_supplier(job, supplier) => "{job} needs {supplier}, but there's no such job"
      :circular_needs(names) => "the needs go in a circle: {(names + [names[0]]).join(" needs ")}"
    }
  }
}

// The jobs may be given in any order.
pub fn Schedule.new(start: Day, listed: [Job]) -> Schedule fails ScheduleError {
  // It has every job that it was given, unchanged, and no others.
  claim if succeeds { result.start == start and result.jobs.size == listed.size }
  claim if succeeds {
    every job in listed {
      any kept in result.jobs { identical(kept, job) }
    }
  }

  claim if succeeds {
    every kept in result.jobs {
      any job in listed { identical(kept, job) }
    }
  }

  var schedule = Schedule { start }
  order = dependency_order(listed)

  // There's room for each position only once, so no job is added twice.
  proof pigeonhole(range_list(0, listed.size), position => position, order.map(found => Int(found)))
  prove every k in 0..order.size {
    every i in 0..k { order[i] != order[k] }
  }

  for done, position in order {
    invariant schedule.start == start and schedule.jobs.size == done
    invariant every id in 0..done { identical(schedule.jobs[id], listed[order[id]]) }

    schedule.add(listed[position])
  }

  schedule
}

// Returns the jobs' positions, each after those of the jobs that it needs.
fn dependency_order(listed: [Job]) -> List<u32> {
  claim if succeeds {
    result.size == listed.size and every position in result { position < listed.size }
  }

  claim if succeeds {
    every position in 0..listed.size {
      any found in result { found == position }
    }
  }

  claim if succeeds { listed.all_distinct(job => job.name) }

  var positions = Map<Text, Int>()
  for position, job in listed {
    if positions.has(job.name) { fail ScheduleError.duplicate_job(job.name) }
    positions[job.name] = position
  }

  needs = listed.map(job => job.needs.map(name => {
    positions.get(name) else fail ScheduleError.unknown_supplier(job.name, name)
  }))

  graph.Graph.of_lists(needs).reverse_toposort() catch cycle {
    fail ScheduleError.circular_needs(cycle.nodes.map(position => listed[position].name))
  }
}

fn Schedule.add(edit self, take job: Job) {
  proved require @find(job.name) is none
  claim @start == old @start and identical(@jobs, old @jobs + [old job])

  var suppliers = List<JobId>()
  for i, name in job.needs {
    invariant every id in suppliers { id < @jobs.size and job.needs.has(@jobs[id].name) }
    invariant every k in 0..i {
      any id in suppliers { @jobs[id].name == job.needs[k] }
    }

    suppliers.push_unique(@find(name) else panic("a job is added after those that it needs"))
  }

  @suppliers.push(suppliers)
  @jobs.push(job)
}

pub fn Schedule.find(self, name: Str) -> JobId? { @jobs.find_where(job => job.name == name) }

// This night isn't after the last date of any calendar that a job follows.
pub spec fn Schedule.is_valid_on(self, night: Int) -> Bool {
  every job in @jobs {
    if job.calendar.valid_through is some(end) { night <= end.day }
  }
}

// The schedules are the same, apart from their calendars' last dates.
pub spec fn Schedule.is_like(self, other: Schedule) -> Bool {
  @start == other.start and @suppliers == other.suppliers and every id, job in @jobs {
    job.calendar.is_like(other.jobs[id].calendar)
      and identical(other.jobs[id], Job { ..job, calendar: other.jobs[id].calendar })
  }
}

// `job` follows the calendar that ends first, and `last_date` is when that ends.
pub data CalendarExpired { job: Text, last_date: Day }

pub CalendarExpired is Shown {
  fn text(self) -> Text {
    "{@job} follows a calendar that's only valid through {days.date_of(@last_date)}"
  }
}

// The refusal has the earliest last date, and a job whose calendar ends then.
pub spec fn Schedule.expires_as(self, expired: CalendarExpired) -> Bool {
  @is_valid_on(expired.last_date) and any job in @jobs {
    job.name == expired.job
      and job.calendar.valid_through is some(end)
      and end.day == expired.last_date
  }
}

// Refuses a night that's after the last date of a job's calendar, whether or not that job is due.
internal fn Schedule.check_valid_on(self, night: Day) fails CalendarExpired {
  claim succeeds == @is_valid_on(night)
  claim if fails CalendarExpired(expired) { @expires_as(expired) }

  job = @jobs.min_by(job => job.calendar.valid_through?.day else days.last_day) else return
  if job.calendar.valid_through is some(end) and night > end.day {
    fail CalendarExpired { job: job.name, last_date: end.day }
  }
}
