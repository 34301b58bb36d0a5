// How the recommended schedule's water compares with another's, and with that of a step of 1.
import ./completeness { search_finds_the_best_option }
import ./outlook { Outlook }
import ./plan { Plan }
import ./planner { Option, best_of, options_for }
import ./quick_search { least_cost }
import ./river { Need, River }

pub type Standing = more_by(Int) | less_by(Int) | least | least_even | least_even_from_start

pub fn standing_of(plan: Plan, best: Option) -> Standing {
  // The badge accounts for every megaliter, so two different totals are never both "least".
  claim match result {
    :more_by(extra) => extra > 0 and plan.total.released == best.total.released + extra
    :less_by(saved) => saved > 0 and plan.total.released == best.total.released - saved
    else => plan.total.released == best.total.released
  }

  // A step or a forecast can let an uneven schedule use far less, and a forecast another start.
  claim if plan.total.released == best.total.released {
    (result == :least) == (plan.river.step == 1 and not plan.outlook.has_forecast())
      and (result == :least_even_from_start) == plan.outlook.has_forecast()
  }

  extra = plan.total.released - best.total.released
  if extra > 0 { return :more_by(extra) }
  if extra < 0 { return :less_by(-extra) }
  if plan.outlook.has_forecast() { return :least_even_from_start }
  if plan.river.step > 1 { :least_even } else { :least }
}

// Returns what a step of 1 would recommend releasing, if that's less than `best` or there's no
// best.
pub fn less_with_step_of_one(river: River, outlook: Outlook, rest: Need, best: Option?) -> Int? {
  spec finest = best_of(options_for(River { ..river, step: 1 }, outlook, rest))
  claim if result is some(released) { finest?.total.released == released }
  claim if best == best_of(options_for(river, outlook, rest)) {
    (result is not none)
      == (finest is some(fine)
        and (best is not some(coarse) or fine.total.released < coarse.total.released))
  }

  if river.step == 1 { return none }
  fine_river = River { ..river, step: 1 }
  proof search_finds_the_best_option(fine_river, outlook, rest)
  released = (try least_cost(fine_river, outlook, rest)).released
  if best is some(coarse) and coarse.total.released <= released { return none }
  released
}
