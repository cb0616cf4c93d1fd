fn job(name: Str, needs: List<Text>) -> Job { Job { name, rule: :daily, needs } }

test "jobs are put after what they need, and otherwise keep their order" {
  schedule = Schedule(0, [job("close", ["b", "a"]), job("a", []), job("b", ["a"]), job("z", [])])
  expect schedule.jobs.map(each_job => each_job.name) == ["a", "b", "close", "z"]
  expect schedule.suppliers == [[], [0], [1, 0], []]
  expect schedule.find("close") == 2 and schedule.find("c") is none
}

test "suppliers that are moved ahead go in the order in which they're needed" {
  schedule = Schedule(0, [job("close", ["b", "a"]), job("a", []), job("b", [])])
  expect schedule.jobs.map(each_job => each_job.name) == ["b", "a", "close"]
}

test "a need that's given twice counts once" {
  expect Schedule(0, [job("a", []), job("b", ["a", "a"])]).suppliers[1] == [0]
}

test "needs that can't be met are refused" {
  expect Schedule(0, [job("a", []), job("a", [])]) fails :duplicate_job("a")
  expect Schedule(0, [job("a", ["b"])]) fails :unknown_supplier("a", "b")
  expect Schedule(0, [job("a", ["a"])]) fails :circular_needs(["a"])
  expect Schedule(0, [job("a", ["b"]), job("b", ["c"]), job("c", ["b"])]) fails :circular_needs([
    "b", "c",
  ])
}

expect ScheduleError.circular_needs(["b", "c"]).text()
  == "the needs go in a circle: b needs c needs b"
