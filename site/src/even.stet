// Works out the even schedule of one length. `rest` is always the part of the need that's left for
// releases to supply.
import ./capacity { Capacity, has_room_if_workable, inflows_of, is_room }
import ./outlook { Outlook }
import ./passage { extra_yields_at_most_itself, fits, less_fits, yield_of }
import ./plan { Days, Plan, Schedule }
import ./river { Flow, Need, River }
import ./sharing { is_shared, total, totals_follow_parts, totals_stay_close }
import ./upstream { release_for }

// The release is a multiple of the step that's enough for `part`, and any smaller one falls short.
// It delivers less than a step too much, and so exactly `part` if the step is 1.
pub spec fn is_least_for(river: River, existing: Flow, release: Flow, part: Int) -> Bool {
  river.can_release(release)
    and part <= yield_of(river, existing, release) < part + river.step
    and every less: Flow {
      if less < release and river.can_release(less) { yield_of(river, existing, less) < part }
    }
}

// The parts share the rest within the days' rooms, or within their reaches if that isn't workable.
// Each day has the least release that's enough for its part.
pub spec fn is_even_by(plan: Plan, parts: [Flow]) -> Bool {
  capacity = Capacity.of(plan.river, plan.outlook)
  most = if plan.verdict == :workable { capacity.rooms } else { capacity.reaches }
  plan.days.size <= most.size
    and is_shared(plan.rest, most[..plan.days.size], parts)
    and every at, day in plan.days {
      is_least_for(plan.river, day.existing, plan.schedule[at], parts[at])
    }
}

// Rounding hides a plan's parts, so the planner's are put forward, and held to the rule above.
pub spec fn is_even(plan: Plan) -> Bool {
  Capacity.of(plan.river, plan.outlook).parts(plan.rest, plan.schedule.size) is some(parts)
    and is_even_by(plan, parts)
}

fn release_on_step(river: River, existing: Flow, part: Flow) -> Flow {
  claim is_least_for(river, existing, result, part)

  if part == 0 { return 0 }
  exact = release_for(river, existing, part) else panic("a part is within its day's reach")
  release = river.round_up(exact) else panic("a day's reach is that of a multiple of the step")
  proof extra_yields_at_most_itself(river, existing, exact, release)
  release
}

// Returns the releases that deliver these parts.
pub fn schedule_for(river: River, outlook: Outlook, parts: [Flow]) -> Schedule {
  claim result.size == parts.size
  claim every day, release in result {
    is_least_for(river, outlook.flow_on(river, day), release, parts[day])
  }

  var schedule = List<Flow>()
  for day, part in parts {
    schedule.push(release_on_step(river, outlook.flow_on(river, day), part))
  }

  schedule
}

// Returns the even schedule, given its parts. Working those out takes the capacity, which is slow,
// so a caller that tries many lengths does that once and comes straight here.
pub fn plan_for_parts(river: River, outlook: Outlook, rest: Need, parts: [Flow]) -> Plan {
  Plan(river, outlook, rest, schedule_for(river, outlook, parts))
}

proof fn least_fits(river: River, existing: Flow, room: Flow, release: Flow, part: Flow) {
  require is_room(river, existing, room) and part <= room
  require is_least_for(river, existing, release, part)
  claim fits(river, existing, release)

  prove every high: Flow {
    if release <= high and fits(river, existing, high) { fits(river, existing, release) }
  } by {
    if release <= high and fits(river, existing, high) { less_fits(river, existing, release, high) }
  }
}

// Returns the schedule that gives the wetland as equal a part of the rest on each day as the limits
// allow, or none if no releases could get that much into it.
pub fn even_plan(river: River, outlook: Outlook, rest: Need, days: Days) -> Plan? {
  spec capacity = Capacity.of(river, outlook)
  claim if result is some(plan) { plan.schedule.size == days }
  claim if result is some(plan) { rest <= plan.total.wetland <= rest + days * (river.step - 1) }
  claim if result is some(plan) {
    plan.river == river and plan.outlook == outlook and plan.rest == rest
  }

  claim if result is some(plan) { is_even(plan) }
  claim (result?.verdict == :workable) == capacity.has_room(rest, days)
  claim (result is none) == (total(capacity.reaches[..days]) < rest)

  proof if days <= capacity.rooms.size {
    totals_follow_parts(capacity.rooms[..days], capacity.reaches[..days])
  }

  parts = try Capacity.of(river, outlook).parts(rest, days)
  plan = plan_for_parts(river, outlook, rest, parts)
  prove total(parts) == rest
  prove plan.total.wetland == total(inflows_of(plan))
  proof totals_follow_parts(parts, inflows_of(plan))
  proof totals_stay_close(parts, inflows_of(plan), river.step - 1)
  proof if plan.verdict == :workable { has_room_if_workable(plan) }
  proof if capacity.has_room(rest, days) {
    prove every day, release in plan.schedule {
      fits(river, outlook.flow_on(river, day), release)
    } by {
      least_fits(river, outlook.flow_on(river, day), capacity.rooms[day], release, parts[day])
    }
  }

  plan
}
