// Works out an even schedule for each length of release, and picks the one that uses least water.
// `rest` is always the part of the need that's left for releases to supply.
import ./outlook { Outlook }
import ./passage { Ledger, fits, follow, yield_of }
import ./plan { Days, Plan, Schedule, Verdict, max_days }
import ./river { Flow, Need, River, max_flow }
import ./sharing { is_shared, share, total }
import ./upstream { largest_release, release_for }

// How the even schedule of one length turns out.
pub data Option { key days: Days, total: Ledger, verdict: Verdict }

// A day's part of a volume that's shared equally. Any odd megaliters go to the first days.
pub spec fn part_on(day: Int, volume: Int, days: Days) -> Int {
  volume / days + (if day < volume % days { 1 } else { 0 })
}

// The release puts exactly `part` in the wetland, and any smaller one falls short.
pub spec fn is_least_for(river: River, existing: Flow, release: Flow, part: Int) -> Bool {
  yield_of(river, existing, release) == part and every less: Flow {
    if less < release { yield_of(river, existing, less) < part }
  }
}

// Each day delivers its part of the rest, by the least release that can.
pub spec fn is_even(plan: Plan) -> Bool {
  capacity = Capacity.of(plan.river, plan.outlook)
  most = if plan.verdict == :workable { capacity.rooms } else { capacity.reaches }
  parts = plan.days.map(day => Flow(day.ledger.wetland))
  is_shared(plan.rest, most[..parts.size], parts) and every at, day in plan.days {
    is_least_for(plan.river, day.existing, plan.schedule[at], parts[at])
  }
}

// Shares a volume equally among the days, and gives any odd megaliters to the first ones.
pub fn spread(volume: Size, days: Days) -> List<Size> {
  claim result.size == days and result.sum() == volume
  claim every part in result { volume / days <= part <= volume.ceil_div(days) }
  claim every day, part in result { part == part_on(day, volume, days) }

  odd = volume % days
  var parts = List<Size>()
  for day in 0..days {
    invariant parts.sum() == day * (volume / days) + min(day, odd)

    parts.push(if day < odd { volume / days + 1 } else { volume / days })
  }

  parts
}

// `rooms` has the most that each day can put in the wetland within the limits. It stops at a day
// whose flow breaks one by itself. `reaches` has the most that any release could put in.
pub data Capacity { rooms: List<Flow>, reaches: List<Flow> }

pub fn Capacity.of(river: River, outlook: Outlook) -> Capacity {
  var rooms = List<Flow>(), reaches = List<Flow>()
  for day in 0..max_days {
    existing = outlook.flow_on(river, day)
    reaches.push(follow(river, existing, max_flow).ledger.wetland)
    if rooms.size == day and largest_release(river, existing) is some(largest) {
      rooms.push(follow(river, existing, largest).ledger.wetland)
    }
  }

  Capacity { rooms, reaches }
}

// Says whether any schedule of this length is workable.
pub fn Capacity.has_room(self, rest: Need, days: Days) -> Bool {
  days <= @rooms.size and total(@rooms[..days]) >= rest
}

// Where the limits can't be kept they're left out, which makes the parts simply equal.
fn Capacity.parts(self, rest: Need, days: Days) -> List<Flow>? {
  if @has_room(rest, days) { return share(rest, @rooms[..days]) }
  if total(@reaches[..days]) < rest { return none }
  share(rest, @reaches[..days])
}

fn least_for(river: River, existing: Flow, part: Flow) -> Flow {
  if part == 0 { return 0 }
  release_for(river, existing, part) else panic("a part is within its day's reach")
}

fn schedule_for(river: River, outlook: Outlook, parts: [Flow]) -> Schedule {
  var schedule = List<Flow>()
  for day, part in parts {
    schedule.push(least_for(river, outlook.flow_on(river, day), part))
  }

  schedule
}

// Returns the schedule that gives the wetland as equal a part of the rest on each day as the limits
// allow, or none if no releases could get that much into it.
pub fn even_plan(river: River, outlook: Outlook, rest: Need, days: Days) -> Plan? {
  claim if result is some(plan) { plan.total.wetland == rest and plan.schedule.size == days }
  claim if result is some(plan) {
    plan.river == river and plan.outlook == outlook and plan.rest == rest
  }

  claim if result is some(plan) { is_even(plan) }

  parts = try Capacity.of(river, outlook).parts(rest, days)
  Plan(river, outlook, rest, schedule_for(river, outlook, parts))
}

// Lists the options from shortest to longest. One with more days than the rest has megaliters is
// left out, unless days with no room make its last one count.
pub fn options_for(river: River, outlook: Outlook, rest: Need) -> List<Option> {
  claim every option in result {
    even_plan(river, outlook, rest, option.days) is some(plan)
      and option.total == plan.total
      and option.verdict == plan.verdict
  }

  claim every at in 1..result.size { result[at - 1].days < result[at].days }

  capacity = Capacity.of(river, outlook)
  var options = List<Option>()
  for days in 1..=max_days {
    parts = capacity.parts(rest, days) else continue
    if days > rest and parts[days - 1] == 0 { continue }
    plan = Plan(river, outlook, rest, schedule_for(river, outlook, parts))
    options.push(Option { days, total: plan.total, verdict: plan.verdict })
  }

  options
}

// If several tie, this returns the first.
pub fn best_of(options: [Option]) -> Option? {
  claim (result is none) == (every option in options { option.verdict != :workable })
  claim if result is some(best) { options.has(best) and best.verdict == :workable }
  claim every option in options {
    if option.verdict == :workable and result is some(best) {
      best.total.released <= option.total.released
    }
  }

  options.filter(option => option.verdict == :workable).min_by(option => option.total.released)
}

// Returns the best option's release and length. It runs no plans, and so is quick enough to try
// for every start.
pub fn least_release(river: River, outlook: Outlook, rest: Need) -> (Int, Int)? {
  capacity = Capacity.of(river, outlook)
  var least: (Int, Int)? = none
  for days in 1..=max_days {
    if not capacity.has_room(rest, days) { continue }
    released = total(schedule_for(river, outlook, share(rest, capacity.rooms[..days])))
    if least is some(found) and found.0 <= released { continue }
    least = (released, days)
  }

  least
}
