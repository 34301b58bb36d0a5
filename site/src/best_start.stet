// Finds the start whose recommended schedule releases least.
import time { Date }
import ./outlook { Outlook }
import ./planner { least_release }
import ./scenario { FillDate, Scenario }

// Returns none if no schedule is workable from any start that's still ahead.
pub fn best_start(scenario: Scenario, today: Date) -> FillDate? {
  rest = try scenario.rest()
  var best: (Int, Int, FillDate)? = none
  for start in starts_of(scenario) {
    if start.day_number() - scenario.river.travel_days() < today.day_number() { continue }
    outlook = Outlook.of(scenario.forecast, start)
    (released, days) = least_release(scenario.river, outlook, rest) else continue
    if best is some(found) and found <= (released, days, start) { continue }
    best = (released, days, start)
  }

  best?.2
}

fn starts_of(scenario: Scenario) -> List<FillDate> {
  var starts: List<FillDate> = [scenario.first_inflow]
  if scenario.forecast is some(forecast) {
    for at in 0..forecast.flows.size { starts.push(forecast.date_at(at)) }
  }

  starts
}
