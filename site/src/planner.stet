// Works out an even schedule for each length of release, and picks the one that uses least water.
import ./passage { Ledger, yield_of }
import ./plan { Days, Plan, Verdict, max_days }
import ./river { Flow, Need, River }
import ./upstream { release_for }

// How the even schedule of one length turns out.
pub data Option { key days: Days, total: Ledger, verdict: Verdict }

// A day's part of a volume that's shared equally. Any odd megaliters go to the first days.
pub spec fn part_on(day: Int, volume: Int, days: Days) -> Int {
  volume / days + (if day < volume % days { 1 } else { 0 })
}

// The release puts exactly `part` in the wetland, and any smaller one falls short.
pub spec fn is_least_for(river: River, release: Flow, part: Int) -> Bool {
  yield_of(river, river.existing, release) == part and every less: Flow {
    if less < release { yield_of(river, river.existing, less) < part }
  }
}

// Each day delivers its part of the need, by the least release that can.
pub spec fn is_even(plan: Plan) -> Bool {
  every day, release in plan.schedule {
    is_least_for(plan.river, release, part_on(day, plan.need, plan.schedule.size))
  }
}

// Shares a volume equally among the days, and gives any odd megaliters to the first ones.
pub fn spread(volume: Size, days: Days) -> List<Size> {
  claim result.size == days and result.sum() == volume
  claim every part in result { volume / days <= part <= volume.ceil_div(days) }
  claim every day, part in result { part == part_on(day, volume, days) }

  odd = volume % days
  var parts = List<Size>()
  for day in 0..days {
    invariant parts.sum() == day * (volume / days) + min(day, odd)

    parts.push(if day < odd { volume / days + 1 } else { volume / days })
  }

  parts
}

// Returns the schedule that gives the wetland an equal part of its need on each day, or none if no
// release could get that much into it.
pub fn even_plan(river: River, need: Need, days: Days) -> Plan? {
  claim if result is some(plan) { plan.total.wetland == need and plan.schedule.size == days }
  claim if result is some(plan) { plan.river == river and plan.need == need }
  claim if result is some(plan) { is_even(plan) }
  claim (result is none) == every release: Flow {
    yield_of(river, river.existing, release) < need.ceil_div(days)
  }

  parts = spread(need, days)
  var schedule = List<Flow>()
  for day, part in parts {
    invariant schedule.sum(release => Int(yield_of(river, river.existing, release)))
      == parts[..day].sum()
    invariant every at, release in schedule { is_least_for(river, release, parts[at]) }

    schedule.push(if part == 0 { 0 } else { try release_for(river, river.existing, part) })
  }

  Plan(river, need, schedule)
}

// Lists the options from shortest to longest. None has a day on which the wetland gets nothing.
pub fn options_for(river: River, need: Need) -> List<Option> {
  claim every option in result {
    even_plan(river, need, option.days) is some(plan)
      and option.total == plan.total
      and option.verdict == plan.verdict
  }

  claim every days in 1..=min(need, max_days) {
    even_plan(river, need, days) is none or any option in result { option.days == days }
  }

  claim every option in result { option.days <= need }
  claim every at in 1..result.size { result[at - 1].days < result[at].days }

  var options = List<Option>()
  for days in 1..=min(need, max_days) {
    plan = even_plan(river, need, days) else continue
    options.push(Option { days, total: plan.total, verdict: plan.verdict })
  }

  options
}

// If several tie, this returns the first.
pub fn best_of(options: [Option]) -> Option? {
  claim (result is none) == (every option in options { option.verdict != :workable })
  claim if result is some(best) { options.has(best) and best.verdict == :workable }
  claim every option in options {
    if option.verdict == :workable and result is some(best) {
      best.total.released <= option.total.released
    }
  }

  options.filter(option => option.verdict == :workable).min_by(option => option.total.released)
}
