// What the library's text files have in common: lines of words, comments and dates.
import time
import ./days { Day }

pub data ParseError { line_number: Int?, message: Text }

pub ParseError is Shown {
  fn text(self) -> Text {
    if @line_number is some(number) { "line {number}: {@message}" } else { @message }
  }
}

pub data Line { number: Int, words: List<Str> }

const byte_order_mark = "\u{feff}"

pub fn split(text: Str) -> List<Str> { text.trim_prefix(byte_order_mark).lines() }

// Returns where the line at this index of `split` begins, which is after any byte order mark.
pub fn start_of(text: Str, index: Size) -> Int {
  var start = 0
  for _ in 0..index { start += text[start..].find_or_end('\n') + 1 }
  while index == 0 and text[start..].starts_with(byte_order_mark) { start += byte_order_mark.size }
  start
}

// A line that's blank, or has only a comment, has no words.
pub fn Line.new(number: Int, raw: Str) -> Line {
  (content, comment) = cut_comment(raw)
  line = Line { number, words: content.words().list() }
  if hides_a_line(comment) {
    fail line.error("this comment has a line break in it that isn't LF or CR LF")
  }

  line
}

pub fn Line.error(self, message: Str) -> ParseError { ParseError { line_number: @number, message } }

// Splits a line at the first # that begins a word. Any other # is part of its word, as in PAY#1.
fn cut_comment(raw: Str) -> (Str, Str) {
  for at, byte in raw.bytes {
    if byte == '#' and (at == 0 or raw[at - 1].is_space()) { return (raw[..at], raw[at..]) }
  }

  (raw, "")
}

// Some editors begin a new line at these characters too. What follows one would look like a line of
// its own, such as a `needs`, and yet be ignored.
fn hides_a_line(comment: Str) -> Bool {
  var is_broken = false
  for c in comment.chars {
    if c is '\r' | '\u{b}' | '\u{c}' | '\u{85}' | '\u{2028}' | '\u{2029}' {
      is_broken = true
    } else if is_broken and not c.is_space() {
      return true
    }
  }

  false
}

pub fn parse_day(word: Str, line: Line) -> Day {
  date = time.Date.parse(word) else fail line.error("{word} isn't a date, as in 2027-01-31")
  date.day_number()
}
