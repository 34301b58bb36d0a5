// The planner only tries even schedules, and not every length. This proves that it never leaves a
// wetland dry when some other schedule would have worked.
import ./outlook { no_forecast }
import ./passage { fits, left_at, less_stays_less, yield_of }
import ./plan { Days, Plan, Schedule }
import ./planner { best_of, even_plan, options_for, part_on }
import ./river { Flow, Need, River }
import ./scenario { Choice, chosen_plan }

// The page says "No schedule of up to 180 days fits this river" when there's no best option.
pub proof fn recommends_one_if_any_works(river: River, rest: Need, schedule: Schedule) {
  require Plan(river, no_forecast, rest, schedule).verdict == :workable

  spec options = options_for(river, no_forecast, rest)
  claim best_of(options) is not none
  claim chosen_plan(river, no_forecast, rest, :least_water, options) is some(plan)
    and plan.verdict == :workable

  // A length above the need isn't tried, but `need` days of 1 ML ask no more of the river.
  days = min(schedule.size, rest)
  high = busy_day(river, schedule, rest.ceil_div(days))
  even_works(river, rest, days, high)
}

// The page says "No release can fill this wetland" when there's no plan at all.
pub proof fn shows_one_if_any_delivers(
  river: River,
  rest: Need,
  schedule: Schedule,
  choice: Choice,
) {
  require Plan(river, no_forecast, rest, schedule).total.wetland >= rest
  claim chosen_plan(river, no_forecast, rest, choice, options_for(river, no_forecast, rest))
    is not none

  days = min(schedule.size, rest)
  high = busy_day(river, schedule, rest.ceil_div(days))
  even_stays_under(river, rest, days, high)
}

pub proof fn even_works_if_any_does(river: River, rest: Need, schedule: Schedule) {
  require Plan(river, no_forecast, rest, schedule).verdict == :workable
  claim even_plan(river, no_forecast, rest, schedule.size) is some(plan)
    and plan.verdict == :workable

  // Some day delivers at least the average, and no day of the even schedule releases more.
  high = busy_day(river, schedule, rest.ceil_div(schedule.size))
  even_works(river, rest, schedule.size, high)
}

// This covers the lengths that aren't tried too.
pub proof fn no_even_one_uses_less(river: River, rest: Need, days: Days, other: Plan) {
  require even_plan(river, no_forecast, rest, days) == other and other.verdict == :workable
  claim chosen_plan(river, no_forecast, rest, :least_water, options_for(river, no_forecast, rest))
      is some(plan)
    and plan.total.released <= other.total.released

  if days > rest { extra_days_are_idle(river, rest, days, other) }
}

proof fn extra_days_are_idle(river: River, rest: Need, days: Days, long: Plan) {
  require days > rest
    and even_plan(river, no_forecast, rest, days) == long
    and long.verdict == :workable
  claim even_plan(river, no_forecast, rest, rest) is some(plan)
    and plan.verdict == :workable
    and plan.total.released == long.total.released

  prove every day in 0..days {
    part_on(day, rest, days) == if day < rest { 1 } else { 0 }
  }

  prove every day in 0..rest { part_on(day, rest, rest) == 1 }

  if even_plan(river, no_forecast, rest, rest) is some(plan) {
    prove every day in 0..rest { plan.schedule[day] == long.schedule[day] }
    prove yield_of(river, river.existing, 0) == 0

    // The long schedule is the short one, followed by days that release nothing.
    prove long.schedule[..rest] == plan.schedule
      and every day in rest..days { long.schedule[day] == 0 }
    sum_bounds(long.schedule[rest..], release => Int(release), 0, 0)
  }
}

proof fn even_works(river: River, rest: Need, days: Days, high: Flow) {
  require yield_of(river, river.existing, high) >= rest.ceil_div(days)
    and fits(river, river.existing, high)
  claim even_plan(river, no_forecast, rest, days) is some(plan) and plan.verdict == :workable

  even_stays_under(river, rest, days, high)
  prove every low: Flow {
    if low <= high { fits(river, river.existing, low) }
  } by {
    if low <= high { less_fits(river, low, high) }
  }
}

proof fn even_stays_under(river: River, rest: Need, days: Days, high: Flow) {
  require yield_of(river, river.existing, high) >= rest.ceil_div(days)
  claim even_plan(river, no_forecast, rest, days) is some(plan)
    and every release in plan.schedule { release <= high }

  prove every day in 0..days { part_on(day, rest, days) <= rest.ceil_div(days) }
}

spec fn busy_day(river: River, schedule: [Flow], least: Int) -> Flow {
  require schedule.sum(release => Int(yield_of(river, river.existing, release)))
    > (least - 1) * schedule.size
  claim schedule.has(result) and yield_of(river, river.existing, result) >= least

  last = schedule[schedule.size - 1]
  if yield_of(river, river.existing, last) >= least {
    last
  } else {
    busy_day(river, schedule[..schedule.size - 1], least)
  }
}

proof fn less_fits(river: River, low: Flow, high: Flow) {
  require low <= high and fits(river, river.existing, high)
  claim fits(river, river.existing, low)

  prove every gauge in 0..river.stretches.size {
    left_at(river, low, gauge) <= left_at(river, high, gauge)
  } by {
    // A smaller release is still no larger at any gauge.
    less_stays_less(river, low, high, gauge)
  }
}
