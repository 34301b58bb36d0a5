import ./samples { creek }

test "a stretch loses its seepage, and then its percentage, rounded up" {
  upper = creek().stretches[0]
  expect upper.outflow(1100) == 900
  expect upper.outflow(1099) == 899
  expect upper.outflow(101) == 0
  expect upper.outflow(40) == 0
  expect Stretch { ..upper, loss: 2.5 }.outflow(1100) == 975
}

test "the inlet takes its share of only what's above the threshold" {
  inlet = creek().inlet
  expect [0, 499, 500, 501, 502, 880].map(flow => inlet.intake(flow)) == [0, 0, 0, 0, 1, 190]
}

test "a release has to lift the river to the inlet first" {
  inlet = creek().inlet
  expect inlet.lift(200) == 300
  expect inlet.delivered(200, 300) == 0
  expect inlet.delivered(200, 680) == 190
}

test "a release gets no credit for a river that's already over the inlet" {
  high = River { ..creek(), existing: 700 }
  expect high.inlet.lift(700) == 0 and high.natural_intake() == 100
  expect high.inlet.delivered(700, 0) == 0
  expect high.inlet.delivered(700, 60) == 30
}

test "a release doesn't complete a megaliter that the existing flow began" {
  // By itself this river would put in 100.5 ML, which rounds down.
  high = River { ..creek(), existing: 701 }
  expect high.natural_intake() == 100
  expect [0, 1, 2, 3].map(arriving => high.inlet.delivered(701, arriving)) == [0, 0, 1, 1]
}

test "delays add up along the river" {
  expect creek().days_through(0) == 0 and creek().days_through(1) == 1
  expect creek().travel_days() == 3
}
