// Jobs, and how each one's dates are divided among its runs. Other jobs and outages have no say in
// that: they only change the night on which a run goes.
import ./calendars { Calendar }
import ./days { Day, Span }
import ./rules { Rule }

// Where a run's dates end, measured from the night that it's due.
pub type Cutoff = same_day | previous_day | previous_month

// Returns the last date for a run that's due on this night.
pub fn Cutoff.last_date(self, due: Day) -> Int {
  claim result <= due

  match self {
    :same_day => due
    :previous_day => due - 1
    :previous_month => due - days.date_of(due).day
  }
}

pub data Job {
  name: Text,
  rule: Rule,
  calendar: Calendar = Calendar {},
  cutoff: Cutoff = :same_day,
  respects_month_ends: Bool = false,
  needs: List<Text> = [],  // The names of the jobs that have to cover a date before this one does.
}

// The dates of one run, and the night on which its job's rule asks for it.
pub data Portion { dates: Span, due: Day }

// The first date that the portions leave uncovered.
pub spec fn end_of(portions: [Portion], first: Int) -> Int {
  if portions.size == 0 { first } else { portions[portions.size - 1].dates.last + 1 }
}

// Divides the dates from `first` on among the runs that are due on these nights. A night that has
// no new dates gets no run, and one whose dates cross a month end may get several.
pub fn Job.portions(self, first: Day, due_nights: [Day]) -> List<Portion> {
  // Each begins the day after the one before, and they go as far as the due nights ask.
  claim every i, portion in result { portion.dates.first == end_of(result[..i], first) }
  claim every due in due_nights { @cutoff.last_date(due) < end_of(result, first) }
  claim every portion in result { portion.dates.last <= portion.due }
  claim if @respects_month_ends {
    every portion in result { days.is_same_month(portion.dates.first, portion.dates.last) }
  }

  var portions = List<Portion>(), next: Int = first
  for due in due_nights {
    last = @cutoff.last_date(due)
    while next <= last {
      owed = Span { first: next, last }
      dates = if @respects_month_ends { first_month(owed) } else { owed }
      portions.push(Portion { dates, due })
      next = dates.last + 1
    }
  }

  portions
}

// Returns the part of a span that's in the month in which it begins.
fn first_month(span: Span) -> Span {
  claim result.first == span.first and result.last <= span.last
  claim days.is_same_month(result.first, result.last)
  claim result.last == span.last or not days.is_same_month(result.first, result.last + 1)

  var last = span.first
  while last < span.last and days.is_same_month(span.first, last + 1) { last += 1 }
  Span { first: span.first, last }
}
