// Finds the start whose recommended schedule releases least.
import time { Date }
import ./completeness { search_finds_the_best_option }
import ./fill_date { FillDate }
import ./plan { Days }
import ./planner { best_of }
import ./quick_search { least_cost }
import ./scenario { Scenario }

// Starts are ranked by what they release, then by how many days that takes, and then by date.
type Rank = (Int, Days, FillDate)

spec fn is_candidate(scenario: Scenario, start: FillDate) -> Bool {
  start == scenario.first_inflow
    or (scenario.forecast is some(forecast)
      and 0 <= time.epoch_day(start) - time.epoch_day(forecast.first) < forecast.flows.size)
}

// A start has no rank if its day 1 would leave before today, or if nothing is recommended from it.
spec fn rank_of(scenario: Scenario, today: Date, start: FillDate) -> Rank? {
  if time.epoch_day(start) - scenario.river.travel_days() < time.epoch_day(today) { return none }
  best = try best_of(Scenario { ..scenario, first_inflow: start }.options())
  (best.total.released, best.days, start)
}

pub fn best_start(scenario: Scenario, today: Date) -> FillDate? {
  claim if result is some(best) {
    is_candidate(scenario, best) and rank_of(scenario, today, best) is not none
  }

  claim every start: FillDate {
    if is_candidate(scenario, start) and rank_of(scenario, today, start) is some(other) {
      result is some(best) and rank_of(scenario, today, best) is some(least) and least <= other
    }
  }

  var best: Rank? = none
  starts = starts_of(scenario)
  for at, start in starts {
    invariant if best is some(least) {
      is_candidate(scenario, least.2) and rank_of(scenario, today, least.2) == least
    }

    invariant every earlier in starts[..at] {
      if rank_of(scenario, today, earlier) is some(other) { best is some(least) and least <= other }
    }

    found = rank(scenario, today, start) else continue
    if best is some(least) and least <= found { continue }
    best = found
  }

  best?.2
}

fn rank(scenario: Scenario, today: Date, start: FillDate) -> Rank? {
  claim result == rank_of(scenario, today, start)

  tried = Scenario { ..scenario, first_inflow: start }
  if tried.leaves_on(0) < today { return none }
  rest = try tried.rest()
  proof search_finds_the_best_option(tried.river, tried.outlook(), rest)
  cost = try least_cost(tried.river, tried.outlook(), rest)
  (cost.released, cost.days, start)
}

fn starts_of(scenario: Scenario) -> List<FillDate> {
  claim every start in result { is_candidate(scenario, start) }
  claim every start: FillDate {
    if is_candidate(scenario, start) { result.has(start) }
  }

  var starts: List<FillDate> = [scenario.first_inflow]
  if scenario.forecast is some(forecast) {
    for at in 0..forecast.flows.size { starts.push(forecast.date_at(at)) }
  }

  starts
}
