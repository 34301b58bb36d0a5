// Works out an even schedule for each length of release, and picks the one that uses least water.
import ./outlook { Outlook }
import ./passage { Ledger, yield_of }
import ./plan { Days, Plan, Verdict, max_days }
import ./river { Flow, Need, River }
import ./upstream { release_for }

// How the even schedule of one length turns out.
pub data Option { key days: Days, total: Ledger, verdict: Verdict }

// A day's part of a volume that's shared equally. Any odd megaliters go to the first days.
pub spec fn part_on(day: Int, volume: Int, days: Days) -> Int {
  volume / days + (if day < volume % days { 1 } else { 0 })
}

// The release puts exactly `part` in the wetland, and any smaller one falls short.
pub spec fn is_least_for(river: River, existing: Flow, release: Flow, part: Int) -> Bool {
  yield_of(river, existing, release) == part and every less: Flow {
    if less < release { yield_of(river, existing, less) < part }
  }
}

// Each day delivers its part of the need, by the least release that can.
pub spec fn is_even(plan: Plan) -> Bool {
  every day, release in plan.schedule {
    existing = plan.outlook.flow_on(plan.river, day)
    is_least_for(plan.river, existing, release, part_on(day, plan.need, plan.schedule.size))
  }
}

// Shares a volume equally among the days, and gives any odd megaliters to the first ones.
pub fn spread(volume: Size, days: Days) -> List<Size> {
  claim result.size == days and result.sum() == volume
  claim every part in result { volume / days <= part <= volume.ceil_div(days) }
  claim every day, part in result { part == part_on(day, volume, days) }

  odd = volume % days
  var parts = List<Size>()
  for day in 0..days {
    invariant parts.sum() == day * (volume / days) + min(day, odd)

    parts.push(if day < odd { volume / days + 1 } else { volume / days })
  }

  parts
}

// Returns the schedule that gives the wetland an equal part of its need on each day, or none if no
// release could get that much into it.
pub fn even_plan(river: River, outlook: Outlook, need: Need, days: Days) -> Plan? {
  claim if result is some(plan) { plan.total.wetland == need and plan.schedule.size == days }
  claim if result is some(plan) {
    plan.river == river and plan.outlook == outlook and plan.need == need
  }

  claim if result is some(plan) { is_even(plan) }
  claim (result is none) == any day in 0..days {
    every release: Flow {
      yield_of(river, outlook.flow_on(river, day), release) < part_on(day, need, days)
    }
  }

  var schedule = List<Flow>()
  for day, part in spread(need, days) {
    existing = outlook.flow_on(river, day)
    schedule.push(if part == 0 { 0 } else { try release_for(river, existing, part) })
  }

  Plan(river, outlook, need, schedule)
}

// Lists the options from shortest to longest. None has a day on which the wetland gets nothing.
pub fn options_for(river: River, outlook: Outlook, need: Need) -> List<Option> {
  claim every option in result {
    even_plan(river, outlook, need, option.days) is some(plan)
      and option.total == plan.total
      and option.verdict == plan.verdict
  }

  claim every days in 1..=min(need, max_days) {
    even_plan(river, outlook, need, days) is none or any option in result { option.days == days }
  }

  claim every option in result { option.days <= need }
  claim every at in 1..result.size { result[at - 1].days < result[at].days }

  var options = List<Option>()
  for days in 1..=min(need, max_days) {
    plan = even_plan(river, outlook, need, days) else continue
    options.push(Option { days, total: plan.total, verdict: plan.verdict })
  }

  options
}

// If several tie, this returns the first.
pub fn best_of(options: [Option]) -> Option? {
  claim (result is none) == (every option in options { option.verdict != :workable })
  claim if result is some(best) { options.has(best) and best.verdict == :workable }
  claim every option in options {
    if option.verdict == :workable and result is some(best) {
      best.total.released <= option.total.released
    }
  }

  options.filter(option => option.verdict == :workable).min_by(option => option.total.released)
}
