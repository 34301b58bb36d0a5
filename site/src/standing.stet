// How a workable schedule's water compares with the recommended one's.
import ./plan { Plan }
import ./planner { Option }

pub type Standing = more_by(Int) | less_by(Int) | least | least_even | least_even_from_start

pub fn standing_of(plan: Plan, best: Option) -> Standing {
  // The badge accounts for every megaliter, so two different totals are never both "least".
  claim match result {
    :more_by(extra) => extra > 0 and plan.total.released == best.total.released + extra
    :less_by(saved) => saved > 0 and plan.total.released == best.total.released - saved
    else => plan.total.released == best.total.released
  }

  // A step or a forecast can let an uneven schedule use far less, and a forecast another start.
  claim if plan.total.released == best.total.released {
    (result == :least) == (plan.river.step == 1 and not plan.outlook.has_forecast())
      and (result == :least_even_from_start) == plan.outlook.has_forecast()
  }

  extra = plan.total.released - best.total.released
  if extra > 0 { return :more_by(extra) }
  if not plan.outlook.has_forecast() { return :least }
  if extra < 0 { return :less_by(-extra) }
  :least_even_from_start
}
