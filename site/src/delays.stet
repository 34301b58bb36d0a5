// Proves that the figures for each date follow from the schedule and the travel delays, and that
// the river's rules hold date by date, as they do for each day's release.
import ./elapsed { AnyElapsed, Elapsed }
import ./plan { Plan }
import ./spans { water_ends }
import ./timeline { existing_at, filled_by, flow_at, held_by, passing, release_ends }

// The dam lets out the schedule from day 0, and nothing before or after it.
pub proof fn dam_follows_schedule(plan: Plan, when: AnyElapsed) {
  claim flow_at(plan, 0, when) == existing_at(plan, 0, when) + (plan.schedule.get(Int(when)) else 0)
}

// What enters a stretch on one day leaves it after that stretch's delay, less its losses. The flow
// that it rides on goes with it.
pub proof fn stretch_delays_its_water(plan: Plan, at: Size, when: AnyElapsed) {
  require at < plan.river.stretches.size

  spec stretch = plan.river.stretches[at]
  spec existing = existing_at(plan, at, when)
  claim existing_at(plan, at + 1, when + Elapsed(stretch.delay)) == existing
  claim flow_at(plan, at + 1, when + Elapsed(stretch.delay)) - existing
    == stretch.outflow(flow_at(plan, at, when) - existing)
}

// Each day, the wetland gains what the inlet takes of that day's flow, beyond the existing flow's
// part, less at most 1 ML of rounding. It gains nothing unless the river there tops the threshold.
pub proof fn wetland_gains_from_that_days_flow(plan: Plan, when: AnyElapsed) {
  spec inlet = plan.river.inlet
  spec flow = flow_at(plan, plan.river.stretches.size, when)
  spec existing = existing_at(plan, plan.river.stretches.size, when)
  spec taken = inlet.intake(flow) - inlet.intake(existing)
  spec rounding = if existing > inlet.threshold { 1 } else { 0 }
  claim if filled_by(plan, when) returns today and filled_by(plan, when - 1) returns yesterday {
    taken - rounding <= today - yesterday <= taken
      and (flow > inlet.threshold or today == yesterday)
  }
}

// No water is counted twice. Both kinds together are never more than the inlet takes of that day's
// whole flow, and on a forecast's date they're all of it, less at most 1 ML of rounding.
pub proof fn no_water_counts_twice(plan: Plan, when: AnyElapsed) {
  spec taken = plan.river.inlet.intake(flow_at(plan, plan.river.stretches.size, when))
  spec at = Int(when) - plan.river.travel_days() - plan.outlook.first
  claim if held_by(plan, when) returns today and held_by(plan, when - 1) returns yesterday {
    0 <= today - yesterday <= taken
      and if 0 <= at < plan.outlook.flows.size { today - yesterday >= taken - 1 }
  }

  wetland_gains_from_that_days_flow(plan, when)
}

// By the last day shown, the pool has all that the headline counts.
pub proof fn pool_ends_with_both_kinds(plan: Plan, when: AnyElapsed) {
  require when >= water_ends(plan)
  claim held_by(plan, when) == plan.supplied()

  inlet = plan.river.inlet
  day = Int(when) - plan.river.travel_days()
  entered = (day + 1 - plan.outlook.first).clamp(0, plan.outlook.flows.size)
  prove every at in entered..plan.outlook.flows.size { inlet.intake(plan.outlook.flows[at]) == 0 }
  sum_bounds(plan.outlook.flows[entered..], flow => inlet.intake(flow), 0, 0)
}

// The wetland has none of the release until it arrives, and all of it by the last day shown.
pub proof fn wetland_fills_between_its_dates(plan: Plan, when: AnyElapsed) {
  claim if Int(when) < plan.river.travel_days() { filled_by(plan, when) == 0 }
  claim if when >= release_ends(plan) { filled_by(plan, when) == plan.total.wetland }
}

// The last day shown is the one on which the last day's release passes the inlet.
pub proof fn release_ends_on_last_day(plan: Plan, gauge: Size, when: AnyElapsed) {
  require gauge <= plan.river.stretches.size

  spec inlet = plan.river.stretches.size
  claim flow_at(plan, inlet, release_ends(plan))
    == existing_at(plan, inlet, release_ends(plan)) + plan.days[plan.days.size - 1].flows[inlet]
  claim if when > release_ends(plan) {
    flow_at(plan, gauge, when) == existing_at(plan, gauge, when)
  }
}

// A workable schedule floods neither end of any stretch, on any day. Only a forecast can have the
// river do so by itself, and then only before or after the schedule's days.
pub proof fn workable_never_floods(plan: Plan, at: Size, when: AnyElapsed) {
  require at < plan.river.stretches.size and plan.verdict == :workable

  spec limit = plan.river.stretches[at].limit
  claim flow_at(plan, at, when) <= limit or is_unscheduled(plan, at, when)
  claim flow_at(plan, at + 1, when) <= limit or is_unscheduled(plan, at + 1, when)
}

spec fn is_unscheduled(plan: Plan, gauge: Size, when: AnyElapsed) -> Bool {
  plan.outlook.has_forecast() and passing(plan, gauge, when) is none
}
