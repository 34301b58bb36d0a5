import ./samples { creek }

fn uneven() -> Plan { Plan(creek(), 380, [1100, 500, 1098]) }

test "the pulse passes each gauge later and lower" {
  flows = List.filled_by(3, gauge => List.filled_by(7, day => flow_at(uneven(), gauge, day)))
  expect flows[0] == [1300, 700, 1298, 200, 200, 200, 200]
  expect flows[1] == [200, 1100, 560, 1098, 200, 200, 200]
  expect flows[2] == [200, 200, 200, 880, 448, 878, 200]
  expect last_day(uneven()) == 5
}

test "the wetland fills only on the days when the river is over the inlet" {
  expect List.filled_by(7, day => filled_by(uneven(), day)) == [0, 0, 0, 190, 190, 379, 379]
}

test "the moving pulse matches the gauges on each whole day" {
  (stretch, day) = (each(0..2), each(-1..7))
  expect pulse_in(uneven(), stretch, 0.0, F64(day)) == F64(flow_at(uneven(), stretch, day) - 200)
  expect pulse_in(uneven(), stretch, 1.0, F64(day))
    == F64(flow_at(uneven(), stretch + 1, day) - 200)
}

test "halfway down a stretch, the pulse has lost half of what it loses there" {
  expect pulse_in(uneven(), 1, 0.5, 2.0) == 790.0
}

test "the pool never grows while the river is drawn below the inlet" {
  moment = F64(each(20..70)) / 10.0
  if pulse_in(uneven(), 1, 1.0, moment) <= 300.0 {
    expect not is_filling(uneven(), moment)
    expect fullness(uneven(), moment) == fullness(uneven(), moment - 0.1)
  }
}
