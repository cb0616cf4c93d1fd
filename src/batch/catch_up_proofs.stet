// The search only compares two plans. These lemmas extend what it finds to all others that begin as
// those two do. Nothing here runs.
part of catch_ups

// The search compares `resumed` with `undisturbed`, but the caller gets `plan` and goes on with an
// ordinary one. That makes no difference.
proof fn is_level_on_the_same_nights(plan: Plan, resumed: Plan, undisturbed: Plan) {
  require identical(plan.schedule, resumed.schedule)
    and identical(plan.schedule, undisturbed.schedule)
  require undisturbed.nights.first <= plan.nights.first == resumed.nights.first
  require plan.nights.last <= min(resumed.nights.last, undisturbed.nights.last)
  require progress.agree(plan, resumed, plan.nights.first - 1)
  require every ordinary: Plan {
    if is_ordinary_through(ordinary, plan.schedule, undisturbed.nights.first) {
      progress.agree(undisturbed, ordinary, undisturbed.nights.first - 1)
    }
  }

  claim every ordinary: Plan {
    if is_ordinary_through(ordinary, plan.schedule, plan.nights.last) {
      every night in plan.nights.first..plan.nights.last + 1 {
        progress.agree(plan, ordinary, night) == progress.agree(resumed, undisturbed, night)
      }
    }
  } by {
    prove every night in plan.nights.first..plan.nights.last + 1 {
      progress.agree(plan, ordinary, night) == progress.agree(resumed, undisturbed, night)
    } by {
      progress.go_on_agreeing(plan, resumed, plan.nights.first, night)
      progress.go_on_agreeing(undisturbed, ordinary, undisturbed.nights.first, night)
    }
  }
}

// If the search's two plans haven't met, nor would any others that begin as they do.
proof fn no_catch_up_is_over_yet(resumed: Plan, undisturbed: Plan, from: Position) {
  require identical(resumed.schedule, undisturbed.schedule)
  require undisturbed.nights.first <= resumed.nights.first
    and undisturbed.nights.last == resumed.nights.last
  require nights_begin_at(resumed, resumed.schedule, from)
  require every ordinary: Plan {
    if is_ordinary_through(ordinary, undisturbed.schedule, undisturbed.nights.first) {
      progress.agree(undisturbed, ordinary, undisturbed.nights.first - 1)
    }
  }

  require every night in resumed.nights.first..resumed.nights.last + 1 {
    not progress.agree(resumed, undisturbed, night)
  }

  claim lasts_past(resumed.schedule, from, resumed.nights.last)

  prove every plan: Plan {
    if nights_begin_at(plan, resumed.schedule, from) and plan.nights.last <= resumed.nights.last {
      is_off_plan(plan)
    }
  } by {
    is_level_on_the_same_nights(plan, resumed, undisturbed)
  }
}
