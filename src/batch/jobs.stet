// Jobs, and how each one's dates are divided among its runs. Other jobs and outages have no say in
// that: they only change the night on which a run goes.
pub module

import ./calendars { Calendar }
import ./days { Day, Span }
import ./rules { Rule }

// Where a run's dates end, measured from the night that it's due.
pub type Cutoff = same_day | previous_day | previous_month

// The last date for a run that's due on this night.
pub spec fn Cutoff.reach(self, due: Int) -> Int {
  match self {
    :same_day => due
    :previous_day => due - 1
    :previous_month => days.month_start(due) - 1
  }
}

pub fn Cutoff.last_date(self, due: Day) -> Int {
  claim result <= due
  claim result == @reach(due)

  match self {
    :same_day => due
    :previous_day => due - 1
    :previous_month => due - days.date_of(due).day
  }
}

// A later night never reaches less far.
pub proof fn reach_grows(cutoff: Cutoff, earlier: Day, later: Day) {
  require earlier <= later
  claim cutoff.reach(earlier) <= cutoff.reach(later) <= later

  days.months_tile(later, earlier)
}

pub data Job {
  name: Text,
  rule: Rule,
  calendar: Calendar = Calendar {},
  cutoff: Cutoff = :same_day,
  respects_month_ends: Bool = false,
  needs: List<Text> = [],  // The names of the jobs that have to cover a date before this one does.
}

// The dates of one run, and the night on which its job's rule asks for it.
pub data Portion { dates: Span, due: Day }

// The job is due on this night, and its run then would go at least as far as `day`.
pub spec fn Job.asks_for(self, day: Int, due: Int) -> Bool {
  @rule.is_due(@calendar, due) and day <= @cutoff.reach(due)
}

// The last date of the run that has `day`, if that's due on this night.
pub spec fn Job.run_end(self, day: Int, due: Int) -> Int {
  if @respects_month_ends {
    min(@cutoff.reach(due), days.month_end(day))
  } else {
    @cutoff.reach(due)
  }
}

// The dates are due on the first night that asks for them, and go as far as one run may.
pub spec fn Job.is_portion(self, dates: Span, due: Int) -> Bool {
  @asks_for(dates.first, due)
    and dates.last == @run_end(dates.first, due)
    and every night in dates.first..due { not @asks_for(dates.first, night) }
}

// The first date that the portions leave uncovered.
pub spec fn end_of(portions: [Portion], first: Int) -> Int {
  if portions.size == 0 { first } else { portions[portions.size - 1].dates.last + 1 }
}

// Divides the dates from the first of `period` on among the runs that are due in it. A night that
// has no new dates gets no run, and one whose dates cross a month end may get several.
pub fn Job.portions(self, period: Span) -> List<Portion> {
  // Each begins the day after the one before, and they go as far as the due nights ask.
  claim every i, portion in result { portion.dates.first == end_of(result[..i], period.first) }
  claim every due in period.first..period.last + 1 {
    not @asks_for(end_of(result, period.first), due)
  }

  claim every portion in result { @is_portion(portion.dates, portion.due) }
  claim every portion in result { portion.dates.last <= portion.due }
  claim if @respects_month_ends {
    every portion in result { days.is_same_month(portion.dates.first, portion.dates.last) }
  }

  due_nights = @rule.due_nights(@calendar, period)
  var portions = List<Portion>(), next: Int = period.first
  for done, due in due_nights {
    last = @cutoff.last_date(due)
    while next <= last {
      invariant period.first <= next and next == end_of(portions, period.first)
      invariant every i in 0..done { @cutoff.reach(due_nights[i]) < next }
      invariant every portion in portions { @is_portion(portion.dates, portion.due) }

      owed = Span { first: next, last }
      dates = if @respects_month_ends { first_month(owed) } else { owed }
      portions.push(Portion { dates, due })
      next = dates.last + 1
    }
  }

  portions
}

// Returns the part of a span that's in the month in which it begins.
fn first_month(span: Span) -> Span {
  claim result.first == span.first and result.last <= span.last
  claim days.is_same_month(result.first, result.last)
  claim result.last == span.last or not days.is_same_month(result.first, result.last + 1)
  claim result.last == min(span.last, days.month_end(span.first))

  var last = span.first
  while last < span.last and days.is_same_month(span.first, last + 1) { last += 1 }
  proof days.months_tile(last, span.first)
  proof days.months_tile(span.first, min(last + 1, span.last))
  Span { first: span.first, last }
}
