// The planner only tries even schedules, and not every length. This proves that it never leaves a
// wetland dry when some other schedule would have worked.
import ./capacity { Capacity, has_room_if_workable, inflows_of }
import ./even { even_plan }
import ./outlook { Outlook }
import ./passage { less_yields_less, yield_of }
import ./plan { Days, Plan, Schedule, all_on_step }
import ./planner { best_of, is_offered, options_for }
import ./quick_search { Cost, least_cost, released_by }
import ./river { Need, River, max_flow }
import ./scenario { Choice, chosen_plan }
import ./sharing { is_shared, only_one_sharing, total, totals_follow_parts }

// The page says "No schedule of up to 180 days fits this river" when there's no best option.
pub proof fn recommends_one_if_any_works(
  river: River,
  outlook: Outlook,
  rest: Need,
  schedule: Schedule,
) {
  require Plan(river, outlook, rest, schedule).verdict == :workable

  spec options = options_for(river, outlook, rest)
  claim best_of(options) is not none
  claim chosen_plan(river, outlook, rest, :least_water, options) is some(plan)
    and plan.verdict == :workable

  even_works_if_any_does(river, outlook, rest, schedule)
  if even_plan(river, outlook, rest, schedule.size) is some(even) {
    some_option_is_as_good(river, outlook, rest, schedule.size, even)
  }
}

// The page says "No release can fill this wetland" when there's no plan at all.
pub proof fn shows_one_if_any_delivers(
  river: River,
  outlook: Outlook,
  rest: Need,
  schedule: Schedule,
  choice: Choice,
) {
  require Plan(river, outlook, rest, schedule).total.wetland >= rest
    and all_on_step(river, schedule)
  claim chosen_plan(river, outlook, rest, choice, options_for(river, outlook, rest)) is not none

  inflows = inflows_of(Plan(river, outlook, rest, schedule))
  reaches = Capacity.of(river, outlook).reaches[..schedule.size]
  prove every day, release in schedule { inflows[day] <= reaches[day] } by {
    less_yields_less(river, outlook.flow_on(river, day), release, river.round_down(max_flow))
  }

  totals_follow_parts(inflows, reaches)
  if even_plan(river, outlook, rest, schedule.size) is some(even) {
    some_option_is_as_good(river, outlook, rest, schedule.size, even)
  }
}

pub proof fn even_works_if_any_does(
  river: River,
  outlook: Outlook,
  rest: Need,
  schedule: Schedule,
) {
  require Plan(river, outlook, rest, schedule).verdict == :workable
  claim even_plan(river, outlook, rest, schedule.size) is some(plan) and plan.verdict == :workable

  has_room_if_workable(Plan(river, outlook, rest, schedule))
}

// This covers the lengths that aren't offered too.
pub proof fn no_even_one_uses_less(
  river: River,
  outlook: Outlook,
  rest: Need,
  days: Days,
  other: Plan,
) {
  require even_plan(river, outlook, rest, days) == other and other.verdict == :workable
  claim chosen_plan(river, outlook, rest, :least_water, options_for(river, outlook, rest))
      is some(plan)
    and plan.total.released <= other.total.released

  some_option_is_as_good(river, outlook, rest, days, other)
}

// The quick search of one start finds just what the page would recommend from it.
pub proof fn search_finds_the_best_option(river: River, outlook: Outlook, rest: Need) {
  spec best = best_of(options_for(river, outlook, rest))
  claim least_cost(river, outlook, rest)
    == best.map(option => Cost { released: option.total.released, days: option.days })

  if least_cost(river, outlook, rest) is some(least)
      and even_plan(river, outlook, rest, least.days) is some(plan) {
    some_option_is_as_good(river, outlook, rest, least.days, plan)
  }

  if best is some(option) {
    prove released_by(river, outlook, rest, option.days) == option.total.released
  }
}

// A length that isn't offered is a shorter one, followed by days that release nothing.
pub proof fn some_option_is_as_good(
  river: River,
  outlook: Outlook,
  rest: Need,
  days: Days,
  plan: Plan,
) {
  require even_plan(river, outlook, rest, days) == plan
  claim any option in options_for(river, outlook, rest) {
    option.days <= days
      and if plan.verdict == :workable {
        option.verdict == :workable and option.total.released == plan.total.released
      }
  }

  if not is_offered(river, outlook, rest, days) {
    idle_day_can_go(river, outlook, rest, days, plan)
    if even_plan(river, outlook, rest, days - 1) is some(shorter) {
      some_option_is_as_good(river, outlook, rest, days - 1, shorter)
    }
  }
}

proof fn idle_day_can_go(river: River, outlook: Outlook, rest: Need, days: Days, long: Plan) {
  require days > 1 and even_plan(river, outlook, rest, days) == long
  require long.days[days - 1].ledger.wetland == 0
  claim even_plan(river, outlook, rest, days - 1) is some(plan)
    and if long.verdict == :workable {
      plan.verdict == :workable and plan.total.released == long.total.released
    }

  capacity = Capacity.of(river, outlook)
  parts = capacity.parts(rest, days) else return
  prove yield_of(river, long.days[days - 1].existing, 0) == 0
  prove parts[days - 1] == 0 and long.schedule[days - 1] == 0

  kept = parts[..days - 1]
  prove total(kept) == rest
  totals_follow_parts(kept, capacity.reaches[..days - 1])
  if long.verdict == :workable {
    rooms = capacity.rooms[..days - 1]
    totals_follow_parts(kept, rooms)

    // The other days' parts still follow the rule, and only one sharing does.
    prove is_shared(rest, rooms, kept)
    if even_plan(river, outlook, rest, days - 1) is some(plan)
        and capacity.parts(rest, days - 1) is some(fewer) {
      only_one_sharing(rest, rooms, kept, fewer)
      prove every day in 0..days - 1 { plan.schedule[day] == long.schedule[day] }
      prove long.schedule[..days - 1] == plan.schedule
    }
  }
}
