// The text of a record. README.md has its format.
pub module

import ./days { Day, Span, date_of }
import ./file_lines { Line, parse_day }
import ./records { Entry, FinishedRun, Record, RecordError }
import ./schedules { Schedule }

pub type ParseError = file_lines.ParseError

const taken_back_mark = "# taken back: "

pub data CutShort {}

pub CutShort is Shown {
  fn text(self) -> Text {
    "the record may be cut short, and has to be checked and ended with a line break"
  }
}

pub fn parse(text: Str, take schedule: Schedule, tonight: Day) -> Record
    fails ParseError | CutShort {
  // What's left of a line may still read as a run, with fewer dates.
  if not text.ends_with("\n") { fail CutShort {} }

  var record = Record(schedule, tonight)
  for index, raw in file_lines.split(text) {
    if is_taken_back(index + 1, raw) { continue }
    line = Line(index + 1, raw)
    if line.words.is_empty() { continue }
    entry = parse_entry(line)
    record.restore(entry) catch e { fail line.error("{e}") }
  }

  record
}

// A run's line may have a character that an ordinary comment is refused for, such as a form feed
// between its words. Taking it back mustn't spoil the record.
fn is_taken_back(number: Int, raw: Str) -> Bool {
  raw.strip_prefix(taken_back_mark) is some(rest) and run_on_line(number, rest) is not none
}

// Returns none for any other line, whether or not that's well formed.
fn run_on_line(number: Int, raw: Str) -> FinishedRun? {
  entry = parse_entry(Line(number, raw)) catch _ { return none }
  if entry is :finished(run) { run } else { none }
}

fn parse_entry(line: Line) -> Entry {
  match line.words {
    ["covered", job, date] => :covered(job, parse_day(date, line))
    [night, job, dates] =>
      :finished(FinishedRun { night: parse_day(night, line), job, dates: parse_dates(dates, line) })
    else => fail line.error("expected `NIGHT JOB DATES` or `covered JOB DATE`")
  }
}

fn parse_dates(word: Str, line: Line) -> Span {
  Span.read(word)
    else fail line.error("{word} isn't a date or a span, as in 2027-01-09..2027-01-11")
}

// A name from a schedule's file is always one word, but a caller's own may not be.
pub data UnwritableName { job: Text }

pub UnwritableName is Shown {
  fn text(self) -> Text { "a record's text can't hold the name `{@job}`" }
}

// Returns the text of a new record. It's never empty, since that would look cut short.
pub fn text_of(entries: [Entry]) -> Text fails UnwritableName {
  if entries.is_empty() {
    return "# No job had covered a date when this record began.\n"
  }

  var text = ""
  for entry in entries { append(edit text, entry) }
  text
}

// Adds the entry's line at the end, and leaves the others as they are.
pub fn append(edit text: Text, entry: Entry) fails UnwritableName {
  line = match entry {
    :covered(job, last) => "covered {as_word(job)} {date_of(last)}"
    :finished(run) => "{date_of(run.night)} {as_word(run.job)} {run.dates}"
  }

  // Otherwise the new line could become part of a comment.
  if not text.is_empty() and not text.ends_with("\n") { text.add("\n") }
  text.add("{line}\n")
}

fn as_word(job: Str) -> Str {
  if job.is_empty() or job.starts_with("#") or job.bytes.any(byte => byte.is_space()) {
    fail UnwritableName { job }
  }

  job
}

// Turns the line of a run that `Record.take_back` has accepted into a comment, and leaves the rest
// of the text as it is.
pub fn mark_taken_back(edit text: Text, run: FinishedRun) fails RecordError {
  index = find_line(text, run) else fail RecordError.not_recorded(run)
  text.insert(file_lines.start_of(text, index), taken_back_mark)
}

fn find_line(text: Str, run: FinishedRun) -> Size? {
  for index, raw in reverse file_lines.split(text) {
    if run_on_line(index + 1, raw) == run { return index }
  }

  none
}
