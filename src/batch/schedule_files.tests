import ./days
import ./helpers { day, insurer }
import ./models/sketches { Sketches, jobs_of }

const example: [u8] = embed "../../examples/insurer.schedule"
const top = "start 2027-01-01\ndate changes at 06:00 UTC\n"

fn job(lines: Str) -> Job {
  parse("{top}job a\nfollows c\n{lines}\ncalendar c\nworkdays mon").schedule.jobs[0]
}

fn refusal(text: Str) -> Text {
  _ = parse(text) catch e { return "{e}" }
  "accepted"
}

test "the example reads as the insurer's schedule, also as Windows would save it" {
  text = example.utf8_lossy()
  file = parse(each(text, "\u{feff}" + text.replace("\n", "\r\n").replace("  ", "\t")))
  expect file.schedule.start == day("2027-01-01")
  expect file.schedule.jobs == insurer().jobs
  expect file.clock.changes_at.hour == 6 and file.clock.zone.name() == "America/New_York"
}

test "each rule and cutoff is read" {
  expect job("runs every sat sun").rule == :weekly([:sat, :sun])
  expect job("runs on day 31").rule == :day_of_month(31)
  expect job("runs on workday 2 from end").rule == :workday_from_end(2)
  expect job("runs daily\ncovers through same day").cutoff == :same_day
  expect job("runs daily\ncovers through previous day").cutoff == :previous_day
}

fn names_of(weekdays: [Weekday]) -> Text { weekdays.map(weekday => "{weekday.name}").join(" ") }

fn job_section(listed: Job) -> Text {
  rule = match listed.rule {
    :daily => "daily"
    :every_workday => "every workday"
    :weekly(weekdays) => "every {names_of(weekdays)}"
    :day_of_month(nth) => "on day {nth}"
    :workday(nth) => "on workday {nth}"
    :workday_from_end(nth) => "on workday {nth} from end"
  }

  var text = "job {listed.name}\nruns {rule}\nfollows {listed.name}\n"
  text.add("covers through {listed.cutoff.name.replace("_", " ")}\n")
  if listed.respects_month_ends { text.add("respects month ends\n") }
  if not listed.needs.is_empty() { text.add("needs {listed.needs.join(" ")}\n") }
  text
}

fn calendar_section(name: Str, calendar: Calendar) -> Text {
  var text = "calendar {name}\nworkdays {names_of(calendar.weekdays)}\n"
  if calendar.valid_through is some(end) { text.add("valid through {days.date_of(end.day)}\n") }
  for line in calendar.holidays.keys().chunks(3) {
    text.add("holidays {line.map(holiday => "{days.date_of(holiday)}").join(" ")}\n")
  }

  text
}

test "any schedule reads back as it was written, with each job on its own calendar" (
  sketches: Sketches,
  start: Day,
  calendars_first: Bool,
  last_months: [Day?; 5],
) {
  var listed = jobs_of(sketches)
  for i, edit each_job in listed {
    if last_months[i] is some(date) {
      each_job.calendar.valid_through = MonthEnd(days.month_of(date).last)
    }
  }

  var sections = listed.map(job_section)
  for each_job in listed {
    sections.insert(
      if calendars_first { 0 } else { sections.size },
      calendar_section(each_job.name, each_job.calendar),
    )
  }

  schedule =
    parse("date changes at 06:00 UTC\nstart {days.date_of(start)}\n{sections.join("")}").schedule
  expect schedule.start == start and schedule.jobs == Schedule(start, listed).jobs
}

test "holidays and needs add up over lines" {
  listed = parse(
    "{top}calendar c\nworkdays mon\nholidays 2027-01-04\nholidays 2027-01-11\n"
      + "job z\nruns daily\nfollows c\nneeds x\nneeds y\njob x\nruns daily\njob y\nruns daily"
  ).schedule.jobs

  expect listed[2].calendar.holidays == Set.of([day("2027-01-04"), day("2027-01-11")])
  expect listed[2].needs == ["x", "y"]
}

// The characters of a name or a comment. A # has a case of its own, so that it's drawn often.
type Mark = hash | other(Char)
type Marks = List<Mark> where it.size <= 4

fn word_of(marks: [Mark]) -> Text {
  marks.map(mark => if mark is :other(c) and not c.is_space() { "{c}" } else { "#" }).join("")
}

table Gap   | chars: Str {
  space     | " "
  tab       | "\t"
  several   | " \t "
  lone_cr   | "\r"
  form_feed | "\u{c}"
}

// A name, the white space that goes around it, and what may end the line after it.
data Naming { marks: Marks, gap: Gap, comment: Marks?, ends_line: Bool }

fn Naming.line_end(self) -> Text {
  marks = @comment else return "\n"
  "{@gap.chars}#{word_of(marks)} needs nobody\n#{word_of(marks)}\n"
}

test "any name is read whole, and a job has every supplier that its `needs` lines name" (
  namings: List<Naming>,
) {
  var text = "{top}", needs = "", names = List<Text>()
  for i, naming in namings {
    name = "{i}_{word_of(naming.marks)}"
    (gap, end) = (naming.gap.chars, naming.line_end())
    text.add("calendar{gap}{name}{end}workdays mon{end}")
    text.add("job{gap}{name}{end}runs daily{end}follows{gap}{name}{end}")
    if i == 0 or needs.ends_with("\n") { needs.add("needs") }
    needs.add("{gap}{name}{if naming.ends_line { end } else { "" }}")
    names.push(name)
  }

  if names.any(name => name.contains("\u{0}")) {
    expect refusal(text).ends_with("a job's name can't have a NUL character in it")
    return
  }

  schedule = parse("{text}job last\nruns daily\n{needs}").schedule
  expect schedule.jobs.map(listed => listed.name) == names + ["last"]
  expect schedule.suppliers[names.size].map(id => schedule.jobs[id].name) == names
}

// Only a job that nothing needs can take a new name without more edits.
test "a # that's joined to any word of the example is part of that word" {
  lines = example.utf8_lossy().lines().map(line => line.cut('#').0.words().list())
  at = each(0..lines.size)
  for position, word in lines[at] {
    var edited = lines.map(words => words.map(kept => "{kept}"))
    edited[at][position] = "{word}#note"
    text = edited.map(words => words.join(" ")).join("\n")
    if word is "reserves" | "close" {
      expect parse(text).schedule.find("{word}#note") is not none
    } else {
      expect parse(text) fails
    }
  }
}

test "a line that follows a comment and a lone CR isn't lost" {
  expect refusal("{top}job a\nruns daily  # after b\rneeds b\njob b\nruns every mon")
    == "line 4: this comment has a line break in it that isn't LF or CR LF"
}

// These are all of Unicode's line breaks.
test "a comment never hides the next line, however its own line ends" {
  ending = each("\n", "\r\n", "\r", "\u{b}", "\u{c}", "\u{85}", "\u{2028}", "\u{2029}")
  lines = example.utf8_lossy().lines().filter(line => not line.is_blank()).map(line => "{line}")
  at = each(1..lines.size)
  text = "{lines[..at].join("\n")} # a note{ending}{lines[at..].join("\n")}"
  if ending.ends_with("\n") {
    expect parse(text).schedule.jobs == insurer().jobs
  } else {
    expect refusal(text).starts_with("line {at}: this comment has a line break")
  }
}

test "a comment may have any other text, and any line break at its end" {
  note = each("", "# #", "\tcaf\u{e9} \u{200f}\u{5e9}", "x\r\r", "x\u{c}", "x\u{2028} \u{85}")
  expect job("runs daily #{note}\nrespects month ends").respects_month_ends
}

test "a mistake at the top is refused" {
  expect refusal("") == "the file needs a line `start DATE` at its top"
  expect refusal("start 2027-01-01")
    == "the file needs a line `date changes at HH:MM ZONE` at its top"
  expect refusal("\n# c\nstart 2027-02-29") == "line 3: 2027-02-29 isn't a date, as in 2027-01-31"
  expect refusal("date changes at 24:00 UTC") == "line 1: 24:00 isn't a time, as in 06:00"
  expect refusal("date changes at 06:00 Mars")
    == "line 1: Mars isn't a time zone, as in Europe/Paris"
  expect refusal("{top}start 2027-01-02") == "line 3: `start` was already given"
  expect refusal("{top}date changes at 07:00 UTC") == "line 3: `date` was already given"
  expect refusal("runs daily").starts_with("line 1: expected `start DATE`")
}

test "a mistake in a calendar is refused" {
  expect refusal("{top}calendar c") == "line 3: this calendar needs a `workdays` line"
  expect refusal("{top}calendar c\nworkdays") == "line 4: expected at least one weekday"
  expect refusal("{top}calendar c\nworkdays monday").starts_with("line 4: monday isn't one of")
  expect refusal("{top}calendar c\nworkdays mon\nworkdays tue")
    == "line 5: `workdays` was already given"
  expect refusal("{top}calendar c\nholidays 2027-01-01#note 2027-01-18")
    == "line 4: 2027-01-01#note isn't a date, as in 2027-01-31"
  expect refusal("{top}calendar c\nruns daily").starts_with("line 4: in a calendar, expected")
  expect refusal("{top}calendar c\nworkdays mon\ncalendar c")
    == "line 5: there are two calendars named c"
}

test "a mistake in a last date is refused, even in a calendar that no job follows" {
  head = "{top}calendar c\nworkdays mon\n"
  expect refusal("{head}valid through 2028-02-29") == "accepted"
  expect refusal("{head}valid through 2028-02-28")
    == "line 5: 2028-02-28 isn't the last day of a month"
  expect refusal("{head}valid through 2027-02-29")
    == "line 5: 2027-02-29 isn't a date, as in 2027-01-31"
  expect refusal("{head}valid through 2027-12-31\nvalid through 2027-12-31")
    == "line 6: `valid` was already given"
  for line in ["valid through", "valid 2027-12-31", "valid through 2027-12-31 2028-12-31"] {
    expect refusal("{head}{line}").starts_with("line 5: in a calendar, expected")
  }

  expect refusal("{head}job a\nvalid through 2027-12-31").starts_with("line 6: in a job, expected")
}

test "a mistake in a job is refused" {
  expect refusal("{top}job a b") == "line 3: a job needs a name of one word"
  expect refusal("{top}job a") == "line 3: this job needs a `runs` line"
  expect refusal("{top}job a\nruns daily\nruns daily") == "line 5: `runs` was already given"
  expect refusal("{top}job a\nruns often").starts_with("line 4: after `runs`, expected")
  expect refusal("{top}job a\nruns daily#note").starts_with("line 4: after `runs`, expected")
  expect refusal("{top}job #a") == "line 3: a job needs a name of one word"
  expect refusal("{top}job a\ncovers all").starts_with("line 4: expected `covers through`")
  expect refusal("{top}job a\nrespects month").starts_with("line 4: in a job, expected")
  expect refusal("{top}job a\nfollows c") == "line 4: there's no calendar named c"
  expect refusal("{top}job a\nruns daily\njob a\nruns daily") == "there are two jobs named a"
  expect refusal("{top}job a\ncovers through same day\ncovers through previous day")
    == "line 5: `covers` was already given"
  expect refusal("{top}calendar c\nworkdays mon\njob a\nfollows c\nfollows c")
    == "line 7: `follows` was already given"
  expect refusal("{top}job a\nruns daily\nneeds b") == "a needs b, but there's no such job"
  nth = each("0", "32", "-1", "99999999999999999999")
  expect refusal("{top}job a\nruns on day {nth}") == "line 4: {nth} isn't a number from 1 to 31"
}

test "a job's name has to suit a command line, but a calendar's needn't" {
  expect refusal("{top}job a\u{0}b") == "line 3: a job's name can't have a NUL character in it"
  expect refusal("{top}job -") == "line 3: a job's name can't begin with a dash"
  expect refusal("{top}calendar -c\nworkdays mon\njob a-\nruns daily\nfollows -c") == "accepted"
}

test "a job can't count workdays without a calendar" {
  expect refusal(
    "{top}job a\nruns {each("every workday", "on workday 3", "on workday 1 from end")}"
  ) == "line 3: this job counts workdays, so it needs a line `follows CALENDAR`"
}

test "a damaged file is read or refused, without a panic" (position: u16, new_byte: u8?) {
  var damaged = copy example
  at = Int(position) % damaged.size
  if new_byte is some(byte) { damaged[at] = byte } else { damaged.truncate(at) }
  _ = refusal(damaged.utf8_lossy())
}
