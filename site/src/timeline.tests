import ./outlook { no_forecast }
import ./samples { creek }
import ./spans { water_ends }
import ./slow_river { Sketch, Smalls, flooded, run_river, schedule_of }

fn uneven() -> Plan { Plan(creek(), no_forecast, 380, [1100, 500, 1098]) }

test "the pulse passes each gauge later and lower" {
  flows =
    List.filled_by(3, gauge => List.filled_by(7, when => flow_at(uneven(), gauge, Elapsed(when))))
  expect flows[0] == [1300, 700, 1298, 200, 200, 200, 200]
  expect flows[1] == [200, 1100, 560, 1098, 200, 200, 200]
  expect flows[2] == [200, 200, 200, 880, 448, 878, 200]
  expect release_ends(uneven()) == 5
}

test "the wetland fills only on the days when the river is over the inlet" {
  expect List.filled_by(7, when => filled_by(uneven(), Elapsed(when)))
    == [0, 0, 0, 190, 190, 379, 379]
}

test "the moving pulse matches the gauges on each whole day" {
  (stretch, when) = (each(0..2), Elapsed(each(-1..7)))
  expect pulse_in(uneven(), stretch, 0.0, F64(when)) == F64(flow_at(uneven(), stretch, when) - 200)
  expect pulse_in(uneven(), stretch, 1.0, F64(when))
    == F64(flow_at(uneven(), stretch + 1, when) - 200)
}

test "halfway down a stretch, the pulse has lost half of what it loses there" {
  expect pulse_in(uneven(), 1, 0.5, 2.0) == 790.0
}

test "the pool never grows while the river is drawn below the inlet" {
  moment = F64(each(20..70)) / 10.0
  if pulse_in(uneven(), 1, 1.0, moment) <= 300.0 {
    expect not is_filling(uneven(), moment)
    expect fullness(uneven(), moment) == fullness(uneven(), moment - 0.1)
  }
}

test "every day's figures agree with a river that's run a day at a time" (
  sketch: Sketch,
  sizes: Smalls,
) {
  river = sketch.river()
  plan = Plan(river, sketch.outlook(), 50, schedule_of(sizes))
  evenings = run_river(river, sketch.outlook(), schedule_of(sizes).map(release => Int(release)))
  expect Int(release_ends(plan)) == evenings.size - 1
  for at, evening in evenings {
    when = Elapsed(at)
    expect List.filled_by(evening.gauges.size, gauge => flow_at(plan, gauge, when))
      == evening.gauges
    expect filled_by(plan, when) == evening.filled
    expect held_by(plan, when) == evening.filled + evening.own
  }

  broken = flooded(river, evenings)
  expect List.filled_by(broken.size, at => plan.breaks_limit(at)) == broken
  if broken.has(true) {
    expect plan.verdict == :over_limit
  } else if evenings[evenings.size - 1].filled < 50 {
    expect plan.verdict == :short
  } else {
    expect plan.verdict == :workable
  }
}

test "on any river the pool only grows, and only while the pulse is drawn over the inlet" (
  sketch: Sketch,
  sizes: Smalls,
) {
  river = sketch.river()
  plan = Plan(river, sketch.outlook(), 5000, schedule_of(sizes))
  for quarter in (river.travel_days() - 7) * 4..=(Int(water_ends(plan)) + 2) * 4 {
    moment = F64(quarter) / 4.0
    last = river.stretches.size - 1
    level = existing_in(plan, last, 1.0, moment) + pulse_in(plan, last, 1.0, moment)
    if level <= F64(river.inlet.threshold) {
      expect fullness(plan, moment) == fullness(plan, moment - 0.25)
    } else {
      expect fullness(plan, moment) >= fullness(plan, moment - 0.25)
    }
  }

  expect fullness(plan, F64(water_ends(plan))) == F64(plan.supplied()) / F64(plan.need())
}
