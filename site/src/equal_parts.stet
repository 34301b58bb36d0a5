// Proves when an even schedule's parts are simply equal, as they always are with no forecast.
import ./capacity { Capacity }
import ./even { even_plan, is_least_for }
import ./outlook { Outlook, no_forecast }
import ./passage { less_yields_less, yield_of }
import ./plan { Days, Plan }
import ./planner { is_offered }
import ./river { Flow, Need, River, max_flow }
import ./sharing { equal_if_there_is_room, part_on, total }

// Each day has the least release that's enough for an equal part of the rest.
spec fn has_equal_parts(plan: Plan) -> Bool {
  every day, release in plan.schedule {
    existing = plan.outlook.flow_on(plan.river, day)
    is_least_for(plan.river, existing, release, part_on(day, plan.rest, plan.schedule.size))
  }
}

pub proof fn equal_if_unworkable(
  river: River,
  outlook: Outlook,
  rest: Need,
  days: Days,
  plan: Plan,
) {
  require even_plan(river, outlook, rest, days) == plan and plan.verdict != :workable
  require every day in 0..days {
    part_on(day, rest, days)
      <= yield_of(river, outlook.flow_on(river, day), river.round_down(max_flow))
  }

  claim has_equal_parts(plan)

  capacity = Capacity.of(river, outlook)
  if capacity.parts(rest, days) is some(parts) {
    equal_if_there_is_room(rest, days, capacity.reaches[..days], parts)
  }
}

// With no forecast, the parts are always equal. A length is offered just when each day's part is at
// least 1 ML, and some release could deliver it.
pub proof fn equal_with_no_forecast(river: River, rest: Need, days: Days) {
  spec even = even_plan(river, no_forecast, rest, days)
  claim if even is some(plan) { has_equal_parts(plan) }
  claim (even is none) == every release: Flow {
    if river.can_release(release) {
      yield_of(river, river.existing, release) < rest.ceil_div(days)
    }
  }

  claim is_offered(river, no_forecast, rest, days) == (even is not none and days <= rest)

  capacity = Capacity.of(river, no_forecast)

  // Every day has the same reach, so they're enough together just when one is for the largest part.
  level_rooms(rest, days, capacity.reaches[..days])
  prove every release: Flow {
    if river.can_release(release) {
      yield_of(river, river.existing, release) <= capacity.reaches[0]
    }
  } by {
    if river.can_release(release) {
      less_yields_less(river, river.existing, release, river.round_down(max_flow))
    }
  }

  if even is some(plan) and capacity.parts(rest, days) is some(parts) {
    most = if plan.verdict == :workable { capacity.rooms[..days] } else { capacity.reaches[..days] }
    level_rooms(rest, days, most)
    prove every day in 0..days { part_on(day, rest, days) <= rest.ceil_div(days) }
    equal_if_there_is_room(rest, days, most, parts)
    prove (part_on(days - 1, rest, days) > 0) == (days <= rest)
  }
}

proof fn level_rooms(rest: Need, days: Days, rooms: [Flow]) {
  require rooms.size == days and every room in rooms { room == rooms[0] }
  claim (total(rooms) >= rest) == (rooms[0] >= rest.ceil_div(days))

  sum_bounds(rooms, room => Int(room), rooms[0], rooms[0])
}
