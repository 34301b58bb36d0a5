// What the manager relies on, stated for the scenario that she entered and by the calendar.
import time { Date }
import ./completeness { recommends_one_if_any_works }
import ./passage { fits }
import ./plan { Plan, Schedule }
import ./river { Flow, Need }
import ./scenario { Scenario }
import ./sheet { csv_for, rows_add_up, rows_for }

// The river at the inlet on a date, with no release.
spec fn flow_dated(scenario: Scenario, date: Date) -> Flow {
  forecast = scenario.forecast else return scenario.river.existing
  forecast.flows.get(time.epoch_day(date) - time.epoch_day(forecast.first))
    else scenario.river.existing
}

// What the inlet takes by itself on the forecast's dates. The start has no part in it.
spec fn own_water(scenario: Scenario) -> Int {
  forecast = scenario.forecast else return 0
  forecast.flows.sum(flow => scenario.river.inlet.intake(flow))
}

pub proof fn releases_supply_the_rest(scenario: Scenario) {
  claim if own_water(scenario) >= scenario.need {
    scenario.plan(scenario.options()) is none and scenario.rest() is none
  } else {
    scenario.rest() == scenario.need - own_water(scenario)
  }

  claim if scenario.plan(scenario.options()) is some(plan) {
    plan.need() == scenario.need and plan.supplied() == plan.total.wetland + own_water(scenario)
  }
}

pub proof fn rows_ride_their_dates(scenario: Scenario, plan: Plan, today: Date) {
  require scenario.plan(scenario.options()) == plan
  claim every row in rows_for(scenario, plan, today) {
    row.existing == flow_dated(scenario, row.arrives)
  }
}

pub proof fn workable_is_safe_and_enough(scenario: Scenario, plan: Plan, today: Date) {
  require scenario.plan(scenario.options()) == plan and plan.verdict == :workable

  spec rows = rows_for(scenario, plan, today)
  claim every row in rows {
    fits(scenario.river, flow_dated(scenario, row.arrives), row.release)
  }

  claim rows.sum(row => row.wetland) + own_water(scenario) >= scenario.need

  rows_add_up(scenario, plan, today)
  releases_supply_the_rest(scenario)
}

// The operator is never sent a release that the gates can't be set to.
pub proof fn file_is_in_round_figures(scenario: Scenario, plan: Plan, today: Date) {
  require scenario.plan(scenario.options()) == plan and csv_for(scenario, plan, today) is not none
  claim every row in rows_for(scenario, plan, today) { row.release % scenario.river.step == 0 }
}

// Nor is the manager shown one that she didn't type, even in a schedule that won't work.
pub proof fn worked_out_in_round_figures(scenario: Scenario, plan: Plan) {
  require scenario.plan(scenario.options()) == plan and scenario.choice is not :by_hand(_)
  claim every release in plan.schedule { release % scenario.river.step == 0 }
}

pub proof fn recommends_one_from_this_start(scenario: Scenario, rest: Need, schedule: Schedule) {
  require scenario.choice == :least_water and scenario.rest() == rest
  require Plan(scenario.river, scenario.outlook(), rest, schedule).verdict == :workable
  claim scenario.plan(scenario.options()) is some(plan) and plan.verdict == :workable

  recommends_one_if_any_works(scenario.river, scenario.outlook(), rest, schedule)
}
