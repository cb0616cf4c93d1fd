fn run(first: Day, last: Day, night: Day) -> Run {
  Run { job: 0, dates: Span { first, last }, due: last, night }
}

fn track() -> Track {
  var built = Track(10)
  for each_run in [run(10, 10, 10), run(11, 13, 13), run(14, 14, 17)] { built.push(each_run) }
  built
}

fn covering(first: Day, last: Day) -> List<Int> {
  track().covering(Span { first, last }).map(found => Int(found.dates.first))
}

test "a span is covered by each run that shares a date with it" {
  expect covering(12, 12) == [11]
  expect covering(10, 11) == [10, 11]
  expect covering(13, 20) == [11, 14]
  expect covering(0, 9).is_empty() and covering(15, 20).is_empty()
}

test "a date is ready on the night of the run that covers it" {
  expect track().ready_night(11, 11) == 13
  expect track().ready_night(14, 14) == 17
  expect track().ready_night(11, 20) == 20
}

test "a date from before the track needs no wait" { expect track().ready_night(9, 9) == 9 }

test "a night's own runs don't count as made before it" {
  expect [10, 11, 13, 14, 17, 18].map(night => track().end_before(night))
    == [10, 11, 11, 14, 14, 15]
}
