// Everything that the manager enters, and the plan that it leads to.
import json { Json }
import time { Date }
import ./elapsed { Elapsed, day_at_inlet, when_at }
import ./even { even_plan, is_even }
import ./fill_date { FillDate }
import ./forecast { Forecast }
import ./outlook { Outlook }
import ./plan { Days, Plan, Schedule }
import ./planner { Option, best_of, is_offered, options_for }
import ./river { Need, River, has_distinct_ids }

pub type Choice = least_water | lasting(Days) | by_hand(Schedule)

// `first_inflow` is the date on which the first day's release reaches the wetland.
pub data Scenario {
  river: River,
  need: Need,
  first_inflow: FillDate,
  choice: Choice = :least_water,
  forecast: Forecast? = none,
}

pub Scenario is Json

// The ids are checked here, since a narrower `where` on a saved type means giving up its old saves.
pub fn read_save(text: Str) -> Scenario? {
  spec decoded = json.try_decode<Scenario>(text)
  claim result
    == (if decoded is some(found) and has_distinct_ids(found.river) { decoded } else { none })

  scenario = try json.try_decode<Scenario>(text)
  stretches = scenario.river.stretches
  for at, stretch in stretches {
    if stretches[..at].any(earlier => earlier.id == stretch.id) { return none }
  }

  scenario
}

// If nothing is workable, this returns the gentlest schedule, which shows what's in the way.
pub fn chosen_plan(
  river: River,
  outlook: Outlook,
  rest: Need,
  choice: Choice,
  options: [Option],
) -> Plan? {
  claim if result is some(plan) {
    plan.river == river and plan.outlook == outlook and plan.rest == rest
  }

  claim if choice is :by_hand(schedule) { result is some(plan) and plan.schedule == schedule }
  claim if choice == :least_water
      and options == options_for(river, outlook, rest)
      and best_of(options) is some(best) {
    result is some(plan) and plan.verdict == :workable and plan.total == best.total
  }

  // Whatever isn't typed in is even, and delivers the rest, with less than a step a day over.
  claim if choice is not :by_hand(_) and result is some(plan) {
    is_even(plan) and rest <= plan.total.wetland <= rest + plan.schedule.size * (river.step - 1)
  }

  // A chosen length is kept, even if it breaks a limit. It gives way to the least water only if
  // that length isn't offered.
  claim if choice is :lasting(days) and options == options_for(river, outlook, rest) {
    if is_offered(river, outlook, rest, days) {
      result == even_plan(river, outlook, rest, days)
    } else if best_of(options) is some(best) {
      result == even_plan(river, outlook, rest, best.days)
    }
  }

  match choice {
    :by_hand(schedule) => Plan(river, outlook, rest, schedule)
    :lasting(days) if options.any(option => option.days == days) =>
      even_plan(river, outlook, rest, days)
    else => {
      option = best_of(options) else try options.last()
      even_plan(river, outlook, rest, option.days)
    }
  }
}

pub fn Scenario.outlook(self) -> Outlook { Outlook.of(@forecast, @first_inflow) }

// Returns what's left for releases to supply, or none if the river itself meets the need.
pub fn Scenario.rest(self) -> Need? { Need.of(@need - @outlook().own_inflow(@river.inlet)) }

pub fn Scenario.options(self) -> List<Option> {
  options_for(@river, @outlook(), @rest() else return [])
}

// The options are passed in, since they're slow to work out and outlast a change of choice.
pub fn Scenario.plan(self, options: [Option]) -> Plan? {
  chosen_plan(@river, @outlook(), try @rest(), @choice, options)
}

// Returns the date on which a day's water reaches the inlet.
pub fn Scenario.arrives_on(self, day: Int) -> Date {
  claim time.epoch_day(result) - time.epoch_day(@first_inflow) == day

  @first_inflow.plus_days(day) else panic("a FillDate is far from any limit")
}

// Returns the date on which it leaves the dam.
pub fn Scenario.leaves_on(self, day: Int) -> Date {
  claim time.epoch_day(result) - time.epoch_day(@first_inflow) == day - @river.travel_days()

  @date_of(when_at(@river, 0, day))
}

pub fn Scenario.date_of(self, when: Elapsed) -> Date {
  claim time.epoch_day(result) - time.epoch_day(@first_inflow) == Int(when) - @river.travel_days()

  @arrives_on(day_at_inlet(@river, when))
}
