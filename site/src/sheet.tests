import ./even { even_plan }
import ./helpers { Column }
import ./outlook { no_forecast }
import ./samples { creek }
import ./slow_river { Sketch, Small, Smalls, flooded, run_river, schedule_of }

const long_before = Date { year: 2030, month: 1, day: 1 }

fn scenario_for(plan: Plan) -> Scenario {
  Scenario {
    river: plan.river,
    need: plan.need(),
    first_inflow: Date { year: 2032, month: 2, day: 27 },
  }
}

fn number(cell: Str) -> Int { cell.to_int() else panic("the cell has a number") }

fn day_number(cell: Str) -> Int {
  Date.parse(cell)?.day_number() else panic("the cell has a date")
}

test "doing what a file says fills the wetland on its dates, and floods nothing" (
  sketch: Sketch,
  need: Small,
  sizes: Smalls,
  is_by_hand: Bool,
  lateness: Small,
  coarseness: Small,
) {
  river = River { ..sketch.river(), step: each(1, coarseness + 2) }
  plan = if is_by_hand {
    Plan(river, sketch.outlook(), need + 1, schedule_of(sizes))
  } else {
    even_plan(river, sketch.outlook(), need + 1, sizes.size)
      else panic("a sketch's inlet can be reached")
  }

  // Today is anything from a week before the dam's first day to well after its last.
  today = scenario_for(plan).leaves_on(lateness / 2 - 7)
  text = csv_for(scenario_for(plan), plan, today) else return
  var rows = csv.rows(text, ',')
  _ = rows.remove(0)
  expect rows.size == sizes.size

  evenings = run_river(river, sketch.outlook(), rows.map(row => number(row[Int(Column.release)])))
  expect not flooded(river, evenings).has(true)
  expect rows[0][Int(Column.arrives)] == "2032-02-27"
  opened = day_number(rows[0][Int(Column.leaves)])
  var filled = 0
  for at, row in rows {
    [day, leaves, release, lost, wetland, downstream, arrives, at_inlet, note, existing] =
      row else panic("a row has ten cells")
    expect number(day) == at + 1 and day_number(leaves) == opened + at
    expect number(release) % river.step == 0
    expect number(release) == number(lost) + number(wetland) + number(downstream)
    evening = evenings[day_number(arrives) - opened]
    filled += number(wetland)
    expect evening.filled == filled and evening.gauges.last() == number(at_inlet)
    expect number(at_inlet) == number(existing) + number(release) - number(lost)
    expect (note == "Date has passed")
      == (number(release) > 0 and day_number(leaves) < today.day_number())
  }

  expect filled >= need + 1
  expect is_late(scenario_for(plan), plan, today) == text.contains("Date has passed")
}

// The creek is exactly at its threshold with a release of 574 ML, and at a limit with 1,101.
test "a row's note changes just past the threshold, and just past a limit" {
  plan = Plan(creek(), no_forecast, 1, [574, 575, 1101, 1102])
  expect rows_for(scenario_for(plan), plan, long_before).map(row => (row.at_inlet, row.note))
    == [(500, "Too low"), (501, ""), (880, ""), (880, "Over a limit")]
}

test "there's no file for a schedule that falls short, or for one that's over a limit" {
  for plan in [Plan(creek(), no_forecast, 191, [1100]), Plan(creek(), no_forecast, 190, [1102])] {
    expect csv_for(scenario_for(plan), plan, long_before) is none
  }
}
