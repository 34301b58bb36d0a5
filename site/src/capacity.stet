// The most that each day of a schedule can put in the wetland, and so its part of the rest.
import ./outlook { Outlook }
import ./passage { fits, follow, less_yields_less, yield_of }
import ./plan { Days, Plan, max_days }
import ./river { Flow, Need, River, max_flow }
import ./sharing { share, total, totals_follow_parts }
import ./upstream { largest_release }

// The gates can be set to the release, and it keeps the limits.
spec fn is_allowed(river: River, existing: Flow, release: Flow) -> Bool {
  river.can_release(release) and fits(river, existing, release)
}

// Some release that's allowed puts `room` in the wetland, and none puts in more.
pub spec fn is_room(river: River, existing: Flow, room: Flow) -> Bool {
  (any release: Flow {
    is_allowed(river, existing, release) and yield_of(river, existing, release) == room
  })
    and every release: Flow {
      if is_allowed(river, existing, release) { yield_of(river, existing, release) <= room }
    }
}

// `rooms` has the most that each day can put in the wetland within the limits. It stops at a day
// whose flow breaks one by itself. `reaches` has the most that any release could put in. Both
// count only multiples of the step, so that rounding up never takes a release too far.
pub data Capacity { rooms: List<Flow>, reaches: List<Flow> }
  where rooms.size <= max_days and reaches.size == max_days

pub fn Capacity.of(river: River, outlook: Outlook) -> Capacity {
  claim every day, room in result.rooms { is_room(river, outlook.flow_on(river, day), room) }
  claim result.rooms.size == max_days or every release: Flow {
    not fits(river, outlook.flow_on(river, result.rooms.size), release)
  }

  claim every day, reach in result.reaches {
    reach == yield_of(river, outlook.flow_on(river, day), river.round_down(max_flow))
  }

  claim every day, room in result.rooms { room <= result.reaches[day] }

  var rooms = List<Flow>(), reaches = List<Flow>()
  for day in 0..max_days {
    invariant rooms.size == day
      or every release: Flow { not fits(river, outlook.flow_on(river, rooms.size), release) }

    existing = outlook.flow_on(river, day)
    reaches.push(follow(river, existing, river.round_down(max_flow)).ledger.wetland)
    if rooms.size == day and room_on(river, existing) is some(room) { rooms.push(room) }
  }

  Capacity { rooms, reaches }
}

fn room_on(river: River, existing: Flow) -> Flow? {
  claim (result is none) == every release: Flow { not fits(river, existing, release) }
  claim if result is some(room) {
    is_room(river, existing, room) and room <= yield_of(river, existing, river.round_down(max_flow))
  }

  largest = river.round_down(try largest_release(river, existing))
  proof less_yields_less(river, existing, largest, river.round_down(max_flow))
  prove every release: Flow {
    if release <= largest {
      yield_of(river, existing, release) <= yield_of(river, existing, largest)
    }
  } by {
    less_yields_less(river, existing, release, largest)
  }

  follow(river, existing, largest).ledger.wetland
}

// Says whether any schedule of this length is workable.
pub fn Capacity.has_room(self, rest: Need, days: Days) -> Bool {
  days <= @rooms.size and total(@rooms[..days]) >= rest
}

// Where the limits can't be kept they're left out, which makes the parts simply equal.
pub fn Capacity.parts(self, rest: Need, days: Days) -> List<Flow>? {
  if @has_room(rest, days) { return share(rest, @rooms[..days]) }
  if total(@reaches[..days]) < rest { return none }
  share(rest, @reaches[..days])
}

pub spec fn inflows_of(plan: Plan) -> [Flow] { plan.days.map(day => Flow(day.ledger.wetland)) }

// No schedule that keeps the limits takes more than a day's room.
pub proof fn has_room_if_workable(plan: Plan) {
  require plan.verdict == :workable

  spec capacity = Capacity.of(plan.river, plan.outlook)
  claim capacity.has_room(plan.rest, plan.schedule.size)

  totals_follow_parts(inflows_of(plan), capacity.rooms[..plan.schedule.size])
}
