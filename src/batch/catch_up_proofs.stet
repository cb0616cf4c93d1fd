// The search only compares two plans. These lemmas extend what it finds to all others that begin as
// those two do. Nothing here runs.
part of catch_ups

// The search compares `resumed` with `usual`, but the caller gets `plan` and goes on with an
// ordinary one. That makes no difference.
proof fn stands_in(plan: Plan, resumed: Plan, usual: Plan) {
  require identical(plan.schedule, resumed.schedule) and identical(plan.schedule, usual.schedule)
  require usual.nights.first <= plan.nights.first == resumed.nights.first
  require plan.nights.last <= min(resumed.nights.last, usual.nights.last)
  require progress.agree(plan, resumed, plan.nights.first - 1)
  require every ordinary: Plan {
    if is_usual(ordinary, plan.schedule, usual.nights.first) {
      progress.agree(usual, ordinary, usual.nights.first - 1)
    }
  }

  claim every ordinary: Plan {
    if is_usual(ordinary, plan.schedule, plan.nights.last) {
      every night in plan.nights.first..plan.nights.last + 1 {
        progress.agree(plan, ordinary, night) == progress.agree(resumed, usual, night)
      }
    }
  } by {
    prove every night in plan.nights.first..plan.nights.last + 1 {
      progress.agree(plan, ordinary, night) == progress.agree(resumed, usual, night)
    } by {
      progress.go_on_agreeing(plan, resumed, plan.nights.first, night)
      progress.go_on_agreeing(usual, ordinary, usual.nights.first, night)
    }
  }
}

// If the search's two plans haven't met, nor would any others that begin as they do.
proof fn goes_on(resumed: Plan, usual: Plan, firsts: [Int]) {
  require identical(resumed.schedule, usual.schedule)
  require usual.nights.first <= resumed.nights.first and usual.nights.last == resumed.nights.last
  require stands_at(resumed, firsts, resumed.nights.first)
  require every ordinary: Plan {
    if is_usual(ordinary, usual.schedule, usual.nights.first) {
      progress.agree(usual, ordinary, usual.nights.first - 1)
    }
  }

  require every night in resumed.nights.first..resumed.nights.last + 1 {
    not progress.agree(resumed, usual, night)
  }

  claim lasts_past(resumed.schedule, firsts, resumed.nights.first, resumed.nights.last)

  prove every plan: Plan {
    if resumes(plan, resumed.schedule, firsts, resumed.nights.first)
        and plan.nights.last <= resumed.nights.last {
      is_off_plan(plan)
    }
  } by {
    stands_in(plan, resumed, usual)
  }
}
