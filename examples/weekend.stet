// Uses the library without a schedule file: a daily job waits for one that only runs on weekdays.
import time
import /src/batch/calendars { Calendar }
import /src/batch/days { Span }
import /src/batch/jobs { Job }
import /src/batch/plans { Plan }
import /src/batch/schedules { Schedule }

fn monday_night() -> List<Text> {
  saturday = time.Date { year: 2027, month: 1, day: 9 }.day_number()
  banking = Calendar { weekdays: [:mon, :tue, :wed, :thu, :fri] }
  schedule = Schedule(saturday, [
    Job { name: "premiums", rule: :every_workday, calendar: banking },
    Job { name: "reserves", rule: :daily, needs: ["premiums"] },
  ])

  plan = Plan(schedule, Span { first: saturday + 2, last: saturday + 2 })
  plan.runs().map(run => "{plan.label(run)} (waits for {plan.waits_for(run).size})")
}

expect monday_night() == [
  "premiums 2027-01-09..2027-01-11 (waits for 0)",
  "reserves 2027-01-09 (waits for 1)",
  "reserves 2027-01-10 (waits for 1)",
  "reserves 2027-01-11 (waits for 1)",
]

fn main() {
  for line in monday_night() { Console.print(line) }
}
