// Works out an even schedule for each length of release, and picks the one that uses least water.
// `rest` is always the part of the need that's left for releases to supply.
import ./outlook { Outlook }
import ./passage {
  Ledger, extra_yields_at_most_itself, fits, follow, less_fits, less_yields_less, yield_of,
}
import ./plan { Days, Plan, Schedule, Verdict, max_days }
import ./river { Flow, Need, River, max_flow }
import ./sharing { is_shared, share, total, totals_follow_parts, totals_stay_close }
import ./upstream { largest_release, release_for }

// How the even schedule of one length turns out.
pub data Option { key days: Days, total: Ledger, verdict: Verdict }

// The release is a multiple of the step that's enough for `part`, and any smaller one falls short.
// It delivers less than a step too much, and so exactly `part` if the step is 1.
pub spec fn is_least_for(river: River, existing: Flow, release: Flow, part: Int) -> Bool {
  river.can_release(release)
    and part <= yield_of(river, existing, release) < part + river.step
    and every less: Flow {
      if less < release and river.can_release(less) { yield_of(river, existing, less) < part }
    }
}

// The gates can be set to the release, and it keeps the limits.
spec fn is_allowed(river: River, existing: Flow, release: Flow) -> Bool {
  river.can_release(release) and fits(river, existing, release)
}

// Some release that's allowed puts `room` in the wetland, and none puts in more.
pub spec fn is_room(river: River, existing: Flow, room: Flow) -> Bool {
  (any release: Flow {
    is_allowed(river, existing, release) and yield_of(river, existing, release) == room
  })
    and every release: Flow {
      if is_allowed(river, existing, release) { yield_of(river, existing, release) <= room }
    }
}

pub spec fn inflows_of(plan: Plan) -> [Flow] { plan.days.map(day => Flow(day.ledger.wetland)) }

// The parts share the rest within the days' rooms, or within their reaches if that isn't workable.
// Each day has the least release that's enough for its part.
pub spec fn is_even_by(plan: Plan, parts: [Flow]) -> Bool {
  capacity = Capacity.of(plan.river, plan.outlook)
  most = if plan.verdict == :workable { capacity.rooms } else { capacity.reaches }
  plan.days.size <= most.size
    and is_shared(plan.rest, most[..plan.days.size], parts)
    and every at, day in plan.days {
      is_least_for(plan.river, day.existing, plan.schedule[at], parts[at])
    }
}

// Rounding hides a plan's parts, so the planner's are put forward, and held to the rule above.
pub spec fn is_even(plan: Plan) -> Bool {
  Capacity.of(plan.river, plan.outlook).parts(plan.rest, plan.schedule.size) is some(parts)
    and is_even_by(plan, parts)
}

// `rooms` has the most that each day can put in the wetland within the limits. It stops at a day
// whose flow breaks one by itself. `reaches` has the most that any release could put in. Both
// count only multiples of the step, so that rounding up never takes a release too far.
pub data Capacity { rooms: List<Flow>, reaches: List<Flow> }
  where rooms.size <= max_days and reaches.size == max_days

pub fn Capacity.of(river: River, outlook: Outlook) -> Capacity {
  claim every day, room in result.rooms { is_room(river, outlook.flow_on(river, day), room) }
  claim result.rooms.size == max_days or every release: Flow {
    not fits(river, outlook.flow_on(river, result.rooms.size), release)
  }

  claim every day, reach in result.reaches {
    reach == yield_of(river, outlook.flow_on(river, day), river.round_down(max_flow))
  }

  claim every day, room in result.rooms { room <= result.reaches[day] }

  var rooms = List<Flow>(), reaches = List<Flow>()
  for day in 0..max_days {
    invariant rooms.size == day
      or every release: Flow { not fits(river, outlook.flow_on(river, rooms.size), release) }

    existing = outlook.flow_on(river, day)
    reaches.push(follow(river, existing, river.round_down(max_flow)).ledger.wetland)
    if rooms.size == day and room_on(river, existing) is some(room) { rooms.push(room) }
  }

  Capacity { rooms, reaches }
}

fn room_on(river: River, existing: Flow) -> Flow? {
  claim (result is none) == every release: Flow { not fits(river, existing, release) }
  claim if result is some(room) {
    is_room(river, existing, room) and room <= yield_of(river, existing, river.round_down(max_flow))
  }

  largest = river.round_down(try largest_release(river, existing))
  proof less_yields_less(river, existing, largest, river.round_down(max_flow))
  prove every release: Flow {
    if release <= largest {
      yield_of(river, existing, release) <= yield_of(river, existing, largest)
    }
  } by {
    less_yields_less(river, existing, release, largest)
  }

  follow(river, existing, largest).ledger.wetland
}

// Says whether any schedule of this length is workable.
pub fn Capacity.has_room(self, rest: Need, days: Days) -> Bool {
  days <= @rooms.size and total(@rooms[..days]) >= rest
}

// Where the limits can't be kept they're left out, which makes the parts simply equal.
pub fn Capacity.parts(self, rest: Need, days: Days) -> List<Flow>? {
  if @has_room(rest, days) { return share(rest, @rooms[..days]) }
  if total(@reaches[..days]) < rest { return none }
  share(rest, @reaches[..days])
}

fn least_for(river: River, existing: Flow, part: Flow) -> Flow {
  claim is_least_for(river, existing, result, part)

  if part == 0 { return 0 }
  exact = release_for(river, existing, part) else panic("a part is within its day's reach")
  release = river.round_up(exact) else panic("a day's reach is that of a multiple of the step")
  proof extra_yields_at_most_itself(river, existing, exact, release)
  release
}

fn schedule_for(river: River, outlook: Outlook, parts: [Flow]) -> Schedule {
  claim result.size == parts.size
  claim every day, release in result {
    is_least_for(river, outlook.flow_on(river, day), release, parts[day])
  }

  var schedule = List<Flow>()
  for day, part in parts {
    schedule.push(least_for(river, outlook.flow_on(river, day), part))
  }

  schedule
}

// No schedule that keeps the limits takes more than a day's room.
pub proof fn has_room_if_workable(plan: Plan) {
  require plan.verdict == :workable

  spec capacity = Capacity.of(plan.river, plan.outlook)
  claim capacity.has_room(plan.rest, plan.schedule.size)

  totals_follow_parts(inflows_of(plan), capacity.rooms[..plan.schedule.size])
}

proof fn least_fits(river: River, existing: Flow, room: Flow, release: Flow, part: Flow) {
  require is_room(river, existing, room) and part <= room
  require is_least_for(river, existing, release, part)
  claim fits(river, existing, release)

  prove every high: Flow {
    if release <= high and fits(river, existing, high) { fits(river, existing, release) }
  } by {
    if release <= high and fits(river, existing, high) { less_fits(river, existing, release, high) }
  }
}

// Returns the schedule that gives the wetland as equal a part of the rest on each day as the limits
// allow, or none if no releases could get that much into it.
pub fn even_plan(river: River, outlook: Outlook, rest: Need, days: Days) -> Plan? {
  spec capacity = Capacity.of(river, outlook)
  claim if result is some(plan) { plan.schedule.size == days }
  claim if result is some(plan) { rest <= plan.total.wetland <= rest + days * (river.step - 1) }
  claim if result is some(plan) {
    plan.river == river and plan.outlook == outlook and plan.rest == rest
  }

  claim if result is some(plan) { is_even(plan) }
  claim (result?.verdict == :workable) == capacity.has_room(rest, days)
  claim (result is none) == (total(capacity.reaches[..days]) < rest)

  proof if days <= capacity.rooms.size {
    totals_follow_parts(capacity.rooms[..days], capacity.reaches[..days])
  }

  parts = try Capacity.of(river, outlook).parts(rest, days)
  plan = Plan(river, outlook, rest, schedule_for(river, outlook, parts))
  prove total(parts) == rest
  prove plan.total.wetland == total(inflows_of(plan))
  proof totals_follow_parts(parts, inflows_of(plan))
  proof totals_stay_close(parts, inflows_of(plan), river.step - 1)
  proof if plan.verdict == :workable { has_room_if_workable(plan) }
  proof if capacity.has_room(rest, days) {
    prove every day, release in plan.schedule {
      fits(river, outlook.flow_on(river, day), release)
    } by {
      least_fits(river, outlook.flow_on(river, day), capacity.rooms[day], release, parts[day])
    }
  }

  plan
}

// A length with more days than the rest has megaliters is offered only if its last day counts, as
// it may when earlier ones have no room.
pub spec fn is_offered(river: River, outlook: Outlook, rest: Need, days: Days) -> Bool {
  even_plan(river, outlook, rest, days) is some(plan)
    and (days <= rest or plan.days[days - 1].ledger.wetland > 0)
}

// Lists the options from shortest to longest.
pub fn options_for(river: River, outlook: Outlook, rest: Need) -> List<Option> {
  claim every option in result {
    even_plan(river, outlook, rest, option.days) is some(plan)
      and option.total == plan.total
      and option.verdict == plan.verdict
  }

  claim every days in 1..=max_days {
    if is_offered(river, outlook, rest, days) {
      any option in result { option.days == days }
    }
  }

  claim every option in result { is_offered(river, outlook, rest, option.days) }
  claim every at in 1..result.size { result[at - 1].days < result[at].days }

  capacity = Capacity.of(river, outlook)
  var options = List<Option>()
  for days in 1..=max_days {
    invariant every shorter in 1..days {
      if is_offered(river, outlook, rest, shorter) {
        any option in options { option.days == shorter }
      }
    }

    parts = capacity.parts(rest, days) else continue
    if days > rest and parts[days - 1] == 0 { continue }
    plan = Plan(river, outlook, rest, schedule_for(river, outlook, parts))
    options.push(Option { days, total: plan.total, verdict: plan.verdict })
  }

  options
}

// If several tie, this returns the first.
pub fn best_of(options: [Option]) -> Option? {
  claim (result is none) == (every option in options { option.verdict != :workable })
  claim if result is some(best) { options.has(best) and best.verdict == :workable }
  claim every option in options {
    if option.verdict == :workable and result is some(best) {
      best.total.released <= option.total.released
    }
  }

  claim if result is some(best)
      and every at in 1..options.size { options[at - 1].days < options[at].days } {
    every option in options {
      if option.verdict == :workable and option.total.released == best.total.released {
        best.days <= option.days
      }
    }
  }

  options.filter(option => option.verdict == :workable).min_by(option => option.total.released)
}

// What the even schedule of some length releases, if it's workable.
pub spec fn released_by(river: River, outlook: Outlook, rest: Need, days: Days) -> Int? {
  plan = try even_plan(river, outlook, rest, days)
  if plan.verdict == :workable { plan.total.released } else { none }
}

// Returns the best option's release and length. It runs no plans, and so is quick enough to try
// for every start.
pub fn least_release(river: River, outlook: Outlook, rest: Need) -> (Int, Days)? {
  claim if result is some((released, days)) { released_by(river, outlook, rest, days) == released }
  claim every days in 1..=max_days {
    if released_by(river, outlook, rest, days) is some(released) {
      result is some(least) and least <= (released, days)
    }
  }

  capacity = Capacity.of(river, outlook)
  var least: (Int, Days)? = none
  for days in 1..=max_days {
    invariant if least is some(found) {
      found.1 < days and released_by(river, outlook, rest, found.1) == found.0
    }

    invariant every shorter in 1..days {
      if released_by(river, outlook, rest, shorter) is some(released) {
        least is some(found) and found <= (released, shorter)
      }
    }

    if not capacity.has_room(rest, days) { continue }
    released = total(schedule_for(river, outlook, share(rest, capacity.rooms[..days])))
    if least is some(found) and found.0 <= released { continue }
    least = (released, days)
  }

  least
}
