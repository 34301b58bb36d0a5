// Lists the even schedule of each length as an option, and picks the one that uses least water.
import ./capacity { Capacity }
import ./even { even_plan, plan_for_parts }
import ./outlook { Outlook }
import ./passage { Ledger }
import ./plan { Days, Verdict, max_days }
import ./river { Need, River }

// How the even schedule of one length turns out.
pub data Option { key days: Days, total: Ledger, verdict: Verdict }

// A length with more days than the rest has megaliters is offered only if its last day counts, as
// it may when earlier ones have no room.
pub spec fn is_offered(river: River, outlook: Outlook, rest: Need, days: Days) -> Bool {
  even_plan(river, outlook, rest, days) is some(plan)
    and (days <= rest or plan.days[days - 1].ledger.wetland > 0)
}

// Lists the options from shortest to longest.
pub fn options_for(river: River, outlook: Outlook, rest: Need) -> List<Option> {
  claim every option in result {
    even_plan(river, outlook, rest, option.days) is some(plan)
      and option.total == plan.total
      and option.verdict == plan.verdict
  }

  claim every days in 1..=max_days {
    if is_offered(river, outlook, rest, days) {
      any option in result { option.days == days }
    }
  }

  claim every option in result { is_offered(river, outlook, rest, option.days) }
  claim every at in 1..result.size { result[at - 1].days < result[at].days }

  // Calling `even_plan` would work this out again for each length.
  capacity = Capacity.of(river, outlook)
  var options = List<Option>()
  for days in 1..=max_days {
    invariant every shorter in 1..days {
      if is_offered(river, outlook, rest, shorter) {
        any option in options { option.days == shorter }
      }
    }

    parts = capacity.parts(rest, days) else continue

    // A day delivers something just when it has a part.
    prove is_offered(river, outlook, rest, days) == (days <= rest or parts[days - 1] > 0)
    if days > rest and parts[days - 1] == 0 { continue }
    plan = plan_for_parts(river, outlook, rest, parts)
    options.push(Option { days, total: plan.total, verdict: plan.verdict })
  }

  options
}

// If several tie, this returns the first.
pub fn best_of(options: [Option]) -> Option? {
  claim (result is none) == (every option in options { option.verdict != :workable })
  claim if result is some(best) { options.has(best) and best.verdict == :workable }
  claim every option in options {
    if option.verdict == :workable and result is some(best) {
      best.total.released <= option.total.released
    }
  }

  claim if result is some(best)
      and every at in 1..options.size { options[at - 1].days < options[at].days } {
    every option in options {
      if option.verdict == :workable and option.total.released == best.total.released {
        best.days <= option.days
      }
    }
  }

  options.filter(option => option.verdict == :workable).min_by(option => option.total.released)
}
