// Proves that a step of 1 rounds nothing. The gates can then be set to any release, so an even
// schedule delivers exactly the rest.
import ./capacity { Capacity, inflows_of }
import ./even { even_plan }
import ./outlook { Outlook }
import ./passage { fits, yield_of }
import ./plan { Days, Plan, all_fit, max_days }
import ./river { Flow, Need, River, max_flow }
import ./sharing { is_shared }

// No schedule is off the step.
pub proof fn limits_and_need_decide_verdict(plan: Plan) {
  require plan.river.step == 1
  claim plan.verdict
    == if not all_fit(plan.river, plan.outlook, plan.schedule) {
      :over_limit
    } else if plan.total.wetland < plan.rest {
      :short
    } else {
      :workable
    }
}

// A day's room is the most that any release delivers within the limits, and its reach is what the
// largest of all delivers.
pub proof fn capacity_counts_every_release(river: River, outlook: Outlook, day: Size) {
  require river.step == 1 and day < max_days

  spec capacity = Capacity.of(river, outlook)
  spec existing = outlook.flow_on(river, day)
  claim capacity.reaches[day] == yield_of(river, existing, max_flow)
  claim if capacity.rooms.get(day) is some(room) {
    (any release: Flow {
      fits(river, existing, release) and yield_of(river, existing, release) == room
    })
      and every release: Flow {
        if fits(river, existing, release) { yield_of(river, existing, release) <= room }
      }
  }
}

// What the days deliver is exactly a sharing of the rest, and no smaller release would deliver it.
pub proof fn releases_deliver_exact_parts(
  river: River,
  outlook: Outlook,
  rest: Need,
  days: Days,
  plan: Plan,
) {
  require river.step == 1 and even_plan(river, outlook, rest, days) == plan

  spec capacity = Capacity.of(river, outlook)
  spec most = if plan.verdict == :workable { capacity.rooms } else { capacity.reaches }
  claim plan.total.wetland == rest
  claim days <= most.size and is_shared(rest, most[..days], inflows_of(plan))
  claim every at, day in plan.days {
    every less: Flow {
      if less < plan.schedule[at] { yield_of(river, day.existing, less) < day.ledger.wetland }
    }
  }

  if capacity.parts(rest, days) is some(parts) { prove inflows_of(plan) == parts }
}
