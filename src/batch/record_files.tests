import ./helpers { day, insurer, span }
import ./jobs { Job }

fn record(text: Str) -> Record { parse("{text}\n", insurer(), day("2027-01-12")) }

// Each job's first uncovered date.
fn ends(text: Str) -> List<Text> {
  record(text).histories.map(history => "{days.date_of(history.end)}")
}

fn refusal(text: Str) -> Text {
  _ = record(text) catch e { return "{e}" }
  "accepted"
}

test "a record says how far each job has got, and one with no line has covered nothing" {
  lines = [
    "\u{feff}# Begun on Monday.",
    "covered premiums 2027-01-08",
    "  covered\tclaims 2027-01-10",
    "",
    "2027-01-11 premiums 2027-01-09..2027-01-10  # stopped partway",
    "2027-01-12 reserves 2027-01-01..2027-01-01",
    "2027-01-12 claims 2027-01-11",
  ]

  expect ends(lines.join(each("\n", "\r\n")))
    == ["2027-01-11", "2027-01-12", "2027-01-02", "2027-01-01"]
}

test "a malformed line is refused with its number, even if its job is gone" {
  line = each(
    "2027-01-02 claims",
    "2027-01-02 claims 2027-01-01 2027-01-02",
    "2027-01-02 claims 2027-01-01..",
    "2027-01-02 claims ..2027-01-01",
    "2027-01-02 claims 2027-01-01..2026-12-31",
    "2027-01-02 claims 2027-01-01#note",
    "2027-02-30 claims 2027-01-01",
    "2027-01-02 letters soon",
    "covered claims",
    "covered claims 2027-01-01..2027-01-02",
    "# a note\r2027-01-02 claims 2027-01-01",
  )

  expect refusal("# note\n\n{line}").starts_with("line 3: ")
}

test "a text that doesn't end with a line break is refused, before any of its lines" {
  text = each("", "# note", "covered claims 2027-01-07", "covered claims 2027-01-07\r", "bad\nco")
  expect parse(text, insurer(), day("2027-01-12")) fails CutShort {}
}

test "a line that skips or repeats a date is refused" {
  top = "covered claims 2027-01-07\n2027-01-08 claims 2027-01-08\n"
  expect refusal("{top}2027-01-10 claims 2027-01-10")
    == "line 3: claims would skip 2027-01-09, its first uncovered date"
  expect refusal("{top}2027-01-08 claims 2027-01-08")
    == "line 3: claims would repeat 2027-01-08, which it has already covered"
  expect refusal("2027-01-02 claims 2027-01-02")
    == "line 1: claims would skip 2027-01-01, its first uncovered date"
  expect refusal(each("2027-01-02 claims 2026-12-31..2027-01-02", "covered claims 2026-12-30"))
    == "line 1: claims can't go on from a date before the schedule's start"
}

test "covered can only be a job's first line" {
  first =
    each("covered claims 2026-12-31", "covered claims 2027-01-01", "2027-01-01 claims 2027-01-01")
  expect refusal("{first}\ncovered claims 2027-01-01")
    == "line 2: `covered` can only be the first line for claims"
  expect record("{first}\ncovered close 2027-01-01") succeeds
}

test "a line that goes past tonight is refused" {
  line = each(
    "covered claims 2027-01-13",
    "2027-01-13 claims 2027-01-01",
    "2027-01-12 claims 2027-01-01..2027-01-13",
  )

  expect refusal(line) == "line 1: 2027-01-13 is after tonight"
  expect record(line.replace("-13", "-12")) succeeds
}

test "a job may be covered to the eve of a start that's still to come" {
  expect parse("covered claims 2026-12-31\n", insurer(), day("2026-12-01")) succeeds
  expect parse("covered claims 2027-01-01\n", insurer(), day("2026-12-01")) fails ParseError { .. }
}

test "a removed job's lines are ignored" {
  expect ends(
    "2027-01-09 letters 2027-01-09\n2028-01-01 letters 2027-01-02\ncovered letters 2030-01-01"
  ) == ends("")
}

// January 9 is a Saturday, reserves has no supplier's run, and the nights of claims go backward.
test "old runs aren't judged again" {
  expect ends("""
    2027-01-09 premiums 2027-01-01
    2027-01-09 reserves 2027-01-01..2027-01-09
    2027-01-09 claims 2027-01-01
    2027-01-01 claims 2027-01-02
    """)
    == ["2027-01-02", "2027-01-03", "2027-01-10", "2027-01-01"]
}

test "a name that wouldn't read back isn't written" {
  var text = "# note"
  job = each("", "#a", "a b", " a", "a\n")
  expect append(edit text, :covered(job, day("2027-01-01"))) fails UnwritableName { .. }
  expect text == "# note"
}

test "an entry is never added to an unended line" {
  var text = "# note"
  append(edit text, :covered("claims", day("2027-01-01")))
  expect text == "# note\ncovered claims 2027-01-01\n"
}

test "an entry that's written reads back the same" (
  job: Text,
  dates: Span,
  night: Day,
  is_run: Bool,
) {
  entry: Entry = if is_run {
    :finished(FinishedRun { night, job, dates })
  } else {
    :covered(job, dates.last)
  }

  var text = ""
  append(edit text, entry) catch _ { return }

  schedule = Schedule(dates.first, [Job { name: job, rule: :daily }])
  var expected = Record(schedule, days.last_day)
  expected.restore(entry)
  expect parse(text, schedule, days.last_day) == expected
}

fn first_claims() -> FinishedRun {
  FinishedRun { night: day("2027-01-02"), job: "claims", dates: span("2027-01-01", "2027-01-01") }
}

test "a run's line is marked where it is, however it was written, and then reads as nothing" {
  line = each(
    "2027-01-02 claims 2027-01-01",
    "  2027-01-02\tclaims 2027-01-01..2027-01-01  # from the first feed",
    "\u{c}2027-01-02\rclaims 2027-01-01\r# by hand",
  )
  before = each(
    "",
    "\u{feff}",
    "\u{feff}\u{feff}",
    "\u{feff}# é\r\n\n# taken back: 2027-01-02 claims 2027-01-01\n",
  )
  after = each(
    "",
    "\r\n# 2027-01-02 claims 2027-01-01\r\n",
    "\n2027-01-02 close 2027-01-01 # 2027-01-02 claims 2027-01-01",
  )

  var text = "{before}{line}{after}"
  expect record(text) != record("{before}{after}")
  mark_taken_back(edit text, first_claims())
  expect mark_taken_back(edit text, first_claims()) fails :not_recorded(_)
  expect text == "{before}# taken back: {line}{after}"
  expect record(text) == record("{before}{after}")
}

test "a line that's taken back can't hide another" {
  rest = each("a note", "2027-01-02 claims 2027-01-01", "2027-01-02 claims 2027-01-01 # a note")
  expect refusal("# taken back: {rest}\r2027-01-02 close 2027-01-01")
    == "line 1: this comment has a line break in it that isn't LF or CR LF"
}
