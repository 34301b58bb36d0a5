// Finds what the recommended schedule would cost, without running any plan down the river. That's
// quick enough to try for every start. completeness.stet proves that it agrees with the planner.
import ./capacity { Capacity }
import ./even { even_plan, schedule_for }
import ./outlook { Outlook }
import ./plan { Days, max_days }
import ./river { Need, River }
import ./sharing { share, total }

// A whole schedule's water and length. Less water is better, and then fewer days.
pub data Cost { released: Int, days: Days }

pub Cost is Ordered

// What the even schedule of some length releases, if it's workable.
pub spec fn released_by(river: River, outlook: Outlook, rest: Need, days: Days) -> Int? {
  plan = try even_plan(river, outlook, rest, days)
  if plan.verdict == :workable { plan.total.released } else { none }
}

// Returns none if no length is workable.
pub fn least_cost(river: River, outlook: Outlook, rest: Need) -> Cost? {
  claim if result is some(least) {
    released_by(river, outlook, rest, least.days) == least.released
  }

  claim every days in 1..=max_days {
    if released_by(river, outlook, rest, days) is some(released) {
      result is some(least) and least <= Cost { released, days }
    }
  }

  capacity = Capacity.of(river, outlook)
  var least: Cost? = none
  for days in 1..=max_days {
    invariant if least is some(found) {
      found.days < days and released_by(river, outlook, rest, found.days) == found.released
    }

    invariant every shorter in 1..days {
      if released_by(river, outlook, rest, shorter) is some(released) {
        least is some(found) and found <= Cost { released, days: shorter }
      }
    }

    if not capacity.has_room(rest, days) { continue }
    released = total(schedule_for(river, outlook, share(rest, capacity.rooms[..days])))
    if least is some(found) and found.released <= released { continue }
    least = Cost { released, days }
  }

  least
}
