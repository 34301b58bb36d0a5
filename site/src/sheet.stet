// The daily schedule as rows, for the table and for the file that goes to the dam's operator.
import csv
import fields
import time { Date }
import ./elapsed { Elapsed }
import ./passage { fits, left_at, yield_of }
import ./plan { Plan, overflows }
import ./river { Flow, River }
import ./scenario { Scenario }
import ./spans { key_dates }
import ./timeline { existing_at, flow_at }

// `day` is the number that she sees, which counts from 1.
pub data Row {
  day: Int,
  leaves: Date,
  release: Flow,
  lost: Int,
  wetland: Int,
  downstream: Int,
  arrives: Date,
  at_inlet: Int,
  note: Text,
  existing: Flow,
}

pub Row is fields.Fields

Row is csv.Csv {
  day as "Day"
  leaves as "Leaves the dam"
  release as "Release on top of existing flow (ML)"
  lost as "Lost (ML)"
  wetland as "Into the wetland (ML)"
  downstream as "Downstream (ML)"
  arrives as "Reaches the inlet"
  at_inlet as "River at the inlet (ML/day)"
  note as "Note"
  existing as "Existing flow (ML/day)"
}

// Row `at` has that day's release, what becomes of it, and the dates on which it leaves and
// arrives.
pub spec fn is_row_of(scenario: Scenario, plan: Plan, at: Int, row: Row) -> Bool {
  river = plan.river
  arriving = left_at(river, row.release, river.stretches.size)
  row.day == at + 1
    and plan.schedule.get(at) == row.release
    and row.existing == plan.outlook.flow_on(river, at)
    and row.lost == row.release - arriving
    and row.wetland == yield_of(river, row.existing, row.release)
    and row.release == row.lost + row.wetland + row.downstream
    and row.at_inlet == row.existing + arriving
    and if scenario.river == river {
      time.epoch_day(row.arrives) == time.epoch_day(scenario.first_inflow) + at
        and time.epoch_day(row.arrives) == time.epoch_day(row.leaves) + river.travel_days()
    }
}

// A row has the most serious note that's true of it, and otherwise none.
pub spec fn is_noted(river: River, today: Date, row: Row) -> Bool {
  if not fits(river, row.existing, row.release) { return row.note == "Over a limit" }
  if row.release > 0 and row.leaves < today { return row.note == "Date has passed" }
  row.note == (if row.at_inlet <= river.inlet.threshold { "Too low" } else { "" })
}

pub proof fn rows_add_up(scenario: Scenario, plan: Plan, today: Date) {
  claim rows_for(scenario, plan, today).sum(row => row.wetland) == plan.total.wetland
}

// An operator who follows the rows of a file breaks no limit, and fills the wetland.
pub proof fn file_is_safe_to_follow(scenario: Scenario, plan: Plan, today: Date) {
  require csv_for(scenario, plan, today) is not none

  spec rows = rows_for(scenario, plan, today)
  claim every row in rows { fits(plan.river, row.existing, row.release) }
  claim rows.sum(row => row.wetland) >= plan.rest
}

// Says whether a workable schedule gets the warning of a late start.
pub fn is_late(scenario: Scenario, plan: Plan, today: Date) -> Bool {
  claim result
    == (plan.verdict == :workable
      and any row in rows_for(scenario, plan, today) { row.note == "Date has passed" })

  if plan.verdict != :workable { return false }
  opens = key_dates(plan).opens

  // The dam opens on the first row that releases water, and no later row has an earlier date.
  spec rows = rows_for(scenario, plan, today)
  spec first = Int(opens)
  prove 0 <= first < plan.schedule.size and plan.schedule[first] > 0
  prove every at in 0..first {
    flow_at(plan, 0, Elapsed(at)) == existing_at(plan, 0, Elapsed(at)) + plan.schedule[at]
  }

  prove every at, row in rows { row.leaves == scenario.leaves_on(at) }
  prove every at in first..rows.size { scenario.date_of(opens) <= scenario.leaves_on(at) }
  scenario.date_of(opens) < today
}

pub fn rows_for(scenario: Scenario, plan: Plan, today: Date) -> List<Row> {
  claim never panics
  claim result.size == plan.schedule.size
  claim every at, row in result { is_row_of(scenario, plan, at, row) }
  claim every row in result { is_noted(plan.river, today, row) }

  List.filled_by(plan.days.size, at => row_for(scenario, plan, today, at))
}

fn row_for(scenario: Scenario, plan: Plan, today: Date, at: Size) -> Row {
  claim is_row_of(scenario, plan, at, result) and is_noted(plan.river, today, result)

  river = plan.river
  day = plan.days[at]
  at_inlet = day.level_at(river.stretches.size)
  leaves = scenario.leaves_on(at)
  release = plan.schedule[at]
  is_past = release > 0 and leaves < today
  Row {
    day: at + 1,
    leaves,
    release,
    lost: day.ledger.lost,
    wetland: day.ledger.wetland,
    downstream: day.ledger.downstream,
    arrives: scenario.arrives_on(at),
    at_inlet,
    note: note_for(overflows(river, day), is_past, at_inlet > river.inlet.threshold),
    existing: day.existing,
  }
}

table note_for(is_over_limit: Bool, is_past: Bool, is_over_inlet: Bool) -> Str {
  true  | _     | _     => "Over a limit"
  false | true  | _     => "Date has passed"
  false | false | false => "Too low"
  false | false | true  => ""
}

// A file doesn't carry the page's verdict, so there's none for a schedule that won't work.
pub fn csv_for(scenario: Scenario, plan: Plan, today: Date) -> Text? {
  claim (result is none) == (plan.verdict != :workable)

  if plan.verdict != :workable { return none }
  var writer = csv.Writer.for_people(',')
  writer.write_header<Row>()
  for row in rows_for(scenario, plan, today) {
    writer.write_record(row) catch _ { panic("a Row fits its own header") }
  }

  writer.take_text()
}
