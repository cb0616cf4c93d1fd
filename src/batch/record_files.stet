// The text of a record. README.md has its format.
pub module

import ./days { Day, Span, date_of }
import ./file_lines { Line, parse_day }
import ./records { Entry, FinishedRun, Record }
import ./schedules { Schedule }

pub type ParseError = file_lines.ParseError

pub fn parse(text: Str, take schedule: Schedule, tonight: Day) -> Record fails ParseError {
  var record = Record(schedule, tonight)
  for index, raw in file_lines.split(text) {
    line = Line(index + 1, raw)
    if line.words.is_empty() { continue }
    entry = parse_entry(line)
    record.restore(entry) catch e { fail line.error("{e}") }
  }

  record
}

fn parse_entry(line: Line) -> Entry {
  match line.words {
    ["covered", job, date] => :covered(job, parse_day(date, line))
    [night, job, dates] =>
      :finished(FinishedRun { night: parse_day(night, line), job, dates: parse_dates(dates, line) })
    else => fail line.error("expected `NIGHT JOB DATES` or `covered JOB DATE`")
  }
}

fn parse_dates(word: Str, line: Line) -> Span {
  Span.read(word)
    else fail line.error("{word} isn't a date or a span, as in 2027-01-09..2027-01-11")
}

// A name from a schedule's file is always one word, but a caller's own may not be.
pub data UnwritableName { job: Text }

pub UnwritableName is Shown {
  fn text(self) -> Text { "a record's text can't hold the name `{@job}`" }
}

// Adds the entry's line at the end, and leaves the others as they are.
pub fn append(edit text: Text, entry: Entry) fails UnwritableName {
  line = match entry {
    :covered(job, last) => "covered {as_word(job)} {date_of(last)}"
    :finished(run) => "{date_of(run.night)} {as_word(run.job)} {run.dates}"
  }

  // Otherwise the new line could become part of a comment.
  if not text.is_empty() and not text.ends_with("\n") { text.add("\n") }
  text.add("{line}\n")
}

fn as_word(job: Str) -> Str {
  if job.is_empty() or job.starts_with("#") or job.bytes.any(byte => byte.is_space()) {
    fail UnwritableName { job }
  }

  job
}
