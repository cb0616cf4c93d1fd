// Reads the file in which operators describe their calendars and jobs. README.md has its format.
pub module

import time
import tzdata
import ./calendars { Calendar, Weekday, Weekdays }
import ./clocks { BusinessClock }
import ./days { Day, MonthEnd }
import ./file_lines { Line, parse_day }
import ./jobs { Cutoff, Job }
import ./rules { Nth, Rule }
import ./schedules { Schedule, ScheduleError }

pub data ScheduleFile { schedule: Schedule, clock: BusinessClock }

pub type ParseError = file_lines.ParseError

// A ScheduleError means that the file was understood, but that the jobs' needs can't be met.
pub fn parse(text: Str) -> ScheduleFile fails ParseError | ScheduleError {
  var top = List<Line>(), sections = List<List<Line>>()
  for index, raw in file_lines.split(text) {
    line = Line(index + 1, raw)
    match line.words {
      [] => {}
      ["calendar" | "job", ..] => sections.push([line])
      else => if edit sections.last() is some(section) {
        section.push(line)
      } else {
        top.push(line)
      }
    }
  }

  (start, clock) = parse_top(top)

  // Calendars are read first, so that a job can follow one that's further down.
  var named = Map<Text, Calendar>()
  for section in sections.filter(lines => lines[0].words[0] == "calendar") {
    name = parse_name(section[0])
    if named.has(name) {
      fail section[0].error("there are two calendars named {name}")
    }

    named[name] = parse_calendar(section[0], section[1..])
  }

  listed = sections
    .filter(lines => lines[0].words[0] == "job")
    .map(section => parse_job(section[0], section[1..], named))

  ScheduleFile { schedule: Schedule(start, listed), clock }
}

fn parse_top(lines: [Line]) -> (Day, BusinessClock) {
  var start: Day? = none, clock: BusinessClock? = none
  for line in lines {
    match line.words {
      ["start", date] => set_once(edit start, parse_day(date, line), line)
      ["date", "changes", "at", hour, place] =>
        set_once(edit clock, parse_clock(hour, place, line), line)
      else =>
        fail line.error("expected `start DATE`, `date changes at HH:MM ZONE`, a calendar or a job")
    }
  }

  (start else fail missing("start DATE"), clock else fail missing("date changes at HH:MM ZONE"))
}

fn missing(form: Str) -> ParseError {
  ParseError { line_number: none, message: "the file needs a line `{form}` at its top" }
}

fn parse_clock(hour: Str, place: Str, line: Line) -> BusinessClock {
  BusinessClock {
    changes_at: time.TimeOfDay.parse(hour) else fail line.error("{hour} isn't a time, as in 06:00"),
    zone: tzdata.load(place) else fail line.error("{place} isn't a time zone, as in Europe/Paris"),
  }
}

fn parse_name(heading: Line) -> Text {
  [_, name] = heading.words else fail heading.error("a {heading.words[0]} needs a name of one word")
  name
}

// A run is reported by its job's name, so that has to work as an operand on a command line.
fn parse_job_name(heading: Line) -> Text {
  name = parse_name(heading)
  if name.starts_with("-") { fail heading.error("a job's name can't begin with a dash") }
  if name.contains("\u{0}") {
    fail heading.error("a job's name can't have a NUL character in it")
  }

  name
}

fn parse_calendar(heading: Line, lines: [Line]) -> Calendar {
  var weekdays: Weekdays? = none, holidays = Set<Day>(), valid_through: MonthEnd? = none
  for line in lines {
    match line.words {
      ["workdays", ..] => set_once(edit weekdays, parse_weekdays(line.words[1..], line), line)
      ["holidays", _, ..] => for date in line.words[1..] { holidays.add(parse_day(date, line)) }
      ["valid", "through", date] => set_once(edit valid_through, parse_month_end(date, line), line)
      else => fail line.error(
        "in a calendar, expected `workdays WEEKDAY...`, `holidays DATE...` or `valid through DATE`"
      )
    }
  }

  Calendar {
    weekdays: weekdays else fail heading.error("this calendar needs a `workdays` line"),
    holidays,
    valid_through,
  }
}

fn parse_job(heading: Line, lines: [Line], named: Map<Text, Calendar>) -> Job {
  name = parse_job_name(heading)
  var rule: Rule? = none, calendar: Calendar? = none, cutoff: Cutoff? = none
  var respects_month_ends = false, needs = List<Text>()
  for line in lines {
    match line.words {
      ["runs", ..] => set_once(edit rule, parse_rule(line), line)
      ["follows", wanted] => {
        found = named.get(wanted) else fail line.error("there's no calendar named {wanted}")
        set_once(edit calendar, found, line)
      }
      ["covers", ..] => set_once(edit cutoff, parse_cutoff(line), line)
      ["respects", "month", "ends"] => respects_month_ends = true
      ["needs", _, ..] => for supplier in line.words[1..] { needs.push(supplier) }
      else => fail line.error(
        "in a job, expected `runs RULE`, `follows CALENDAR`, `covers through ...`, "
          + "`respects month ends` or `needs JOB...`"
      )
    }
  }

  // Otherwise a forgotten line would make every day a workday, and the job would run on holidays.
  if calendar is none and rule is some(:every_workday | :workday(_) | :workday_from_end(_)) {
    fail heading.error("this job counts workdays, so it needs a line `follows CALENDAR`")
  }

  Job {
    name,
    rule: rule else fail heading.error("this job needs a `runs` line"),
    calendar: calendar else Calendar {},
    cutoff: cutoff else :same_day,
    respects_month_ends,
    needs,
  }
}

fn parse_rule(line: Line) -> Rule {
  match line.words[1..] {
    ["daily"] => :daily
    ["every", "workday"] => :every_workday
    ["every", ..] => :weekly(parse_weekdays(line.words[2..], line))
    ["on", "day", nth] => :day_of_month(parse_nth(nth, line))
    ["on", "workday", nth] => :workday(parse_nth(nth, line))
    ["on", "workday", nth, "from", "end"] => :workday_from_end(parse_nth(nth, line))
    else => fail line.error(
      "after `runs`, expected `daily`, `every workday`, `every WEEKDAY...`, `on day N`, "
        + "`on workday N` or `on workday N from end`"
    )
  }
}

fn parse_cutoff(line: Line) -> Cutoff {
  match line.words[1..] {
    ["through", "same", "day"] => :same_day
    ["through", "previous", "day"] => :previous_day
    ["through", "previous", "month"] => :previous_month
    else => fail line.error(
      "expected `covers through`, and then `same day`, `previous day` or `previous month`"
    )
  }
}

fn parse_weekdays(words: [Str], line: Line) -> Weekdays {
  if words.is_empty() { fail line.error("expected at least one weekday") }
  words.map(word => {
    Weekday.from_name(word) else fail line.error("{word} isn't one of mon tue wed thu fri sat sun")
  })
}

fn parse_nth(word: Str, line: Line) -> Nth {
  if word.parse_digits(10) is some(number) and Nth.of(number) is some(nth) { return nth }
  fail line.error("{word} isn't a number from 1 to 31")
}

fn parse_month_end(word: Str, line: Line) -> MonthEnd {
  last_date = parse_day(word, line)
  MonthEnd(last_date) catch e { fail line.error("{e}") }
}

fn set_once<T: Owned>(edit setting: T?, take value: T, line: Line) {
  if setting is not none { fail line.error("`{line.words[0]}` was already given") }
  setting = value
}
