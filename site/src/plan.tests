import ./samples { creek }

test "a plan adds up its days, including those that miss the inlet" {
  plan = Plan(creek(), 380, [1100, 500, 0, 1100])
  expect plan.days.map(day => day.ledger.wetland) == [190, 0, 0, 190]
  expect plan.total == Ledger { released: 2700, lost: 1092, wetland: 380, downstream: 1228 }
  expect plan.verdict == :workable
}

test "one megaliter too few is short" { expect Plan(creek(), 381, [1100, 1100]).verdict == :short }

test "a stretch may run at its limit, but not one megaliter over on any day" {
  expect Plan(creek(), 1, [600, 1101, 600]).verdict == :workable
  over = Plan(creek(), 1, [600, 1102, 600])
  expect over.verdict == :over_limit
  expect over.peak_at(1) == 1101
}

test "a schedule that's both short and too high is called too high" {
  expect Plan(creek(), 9000, [1500]).verdict == :over_limit
}

test "nothing is workable while the existing flow is over a limit" {
  expect Plan(River { ..creek(), existing: 1101 }, 1, [0]).verdict == :over_limit
}

test "the stretches that are marked are those that the highest day breaks, wherever it falls" {
  (high, broken) = each((1101, [false, false]), (1800, [false, true]), (1801, [true, true]))
  var schedule: List<Flow> = [600, 0, 1101]
  schedule[each(0..3)] = high
  plan = Plan(creek(), 1, schedule)
  expect [plan.breaks_limit(0), plan.breaks_limit(1)] == broken
  expect plan.peak_at(0) == 200 + high
}
