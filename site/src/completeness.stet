// The planner only tries even schedules. This proves that it never turns down a length of release
// for which some uneven schedule would have worked, and so leaves a wetland dry for no reason.
import ./passage { left_at, less_stays_less, yield_of }
import ./plan { Plan, Schedule, fits }
import ./planner { even_plan }
import ./river { Flow, Need, River }

pub proof fn even_works_if_any_does(river: River, need: Need, schedule: Schedule) {
  require Plan(river, need, schedule).verdict == :workable
  claim even_plan(river, need, schedule.size) is some(plan) and plan.verdict == :workable

  // Some day delivers at least the average, and no day of the even schedule releases more.
  high = busy_day(river, schedule, need.ceil_div(schedule.size))
  prove every low: Flow {
    if low <= high { fits(river, low) }
  } by {
    if low <= high { less_fits(river, low, high) }
  }
}

spec fn busy_day(river: River, schedule: [Flow], least: Int) -> Flow {
  require schedule.sum(release => Int(yield_of(river, release))) > (least - 1) * schedule.size
  claim schedule.has(result) and yield_of(river, result) >= least

  last = schedule[schedule.size - 1]
  if yield_of(river, last) >= least {
    last
  } else {
    busy_day(river, schedule[..schedule.size - 1], least)
  }
}

proof fn less_fits(river: River, low: Flow, high: Flow) {
  require low <= high and fits(river, high)
  claim fits(river, low)

  prove every gauge in 0..river.stretches.size {
    left_at(river, low, gauge) <= left_at(river, high, gauge)
  } by {
    less_stays_less(river, low, high, gauge)
  }
}
