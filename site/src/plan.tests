import ./outlook { no_forecast }
import ./samples { creek }

test "a plan adds up its days, including those that miss the inlet" {
  plan = Plan(creek(), no_forecast, 380, [1100, 500, 0, 1100])
  expect plan.days.map(day => day.ledger.wetland) == [190, 0, 0, 190]
  expect plan.total == Ledger { released: 2700, lost: 1092, wetland: 380, downstream: 1228 }
  expect plan.verdict == :workable
}

test "one megaliter too few is short" {
  expect Plan(creek(), no_forecast, 381, [1100, 1100]).verdict == :short
}

test "a stretch may run at its limit, but not one megaliter over on any day" {
  expect Plan(creek(), no_forecast, 1, [600, 1101, 600]).verdict == :workable
  over = Plan(creek(), no_forecast, 1, [600, 1102, 600])
  expect over.verdict == :over_limit
  expect over.peak_at(1) == 1101
}

test "a schedule that's both short and too high is called too high" {
  expect Plan(creek(), no_forecast, 9000, [1500]).verdict == :over_limit
}

test "nothing is workable while the existing flow is over a limit" {
  expect Plan(River { ..creek(), existing: 1101 }, no_forecast, 1, [0]).verdict == :over_limit
}

test "the stretches that are marked are those that the highest day breaks, wherever it falls" {
  (high, broken) = each((1101, [false, false]), (1800, [false, true]), (1801, [true, true]))
  var schedule: List<Flow> = [600, 0, 1101]
  schedule[each(0..3)] = high
  plan = Plan(creek(), no_forecast, 1, schedule)
  expect [plan.breaks_limit(0), plan.breaks_limit(1)] == broken
  expect plan.peak_at(0) == 200 + high
}

// From its second day, the forecast has the creek at 500 and then at 201.
const rise = Outlook { first: 1, flows: [500, 201] }

test "each day rides on its own date's flow, and on the existing flow outside the forecast" {
  plan = Plan(creek(), rise, 1, [600, 600, 600, 600])
  expect plan.days.map(day => Int(day.existing)) == [200, 500, 201, 200]
  expect plan.days.map(day => day.ledger.wetland) == [10, 160, 10, 10]
}

test "a rise can put a small release over a limit, while the largest stays under" {
  expect Plan(creek(), rise, 1, [1101, 767, 1099]).verdict == :workable
  over = Plan(creek(), rise, 1, [1101, 768, 1099, 1101])
  expect over.verdict == :over_limit and over.peak_at(1) == 1101 and over.largest_at() == 0
}

test "a day that releases nothing is held to the limits, and a date outside the schedule isn't" {
  flood = Outlook { first: 1, flows: [1101] }
  expect Plan(creek(), flood, 190, [1100, 0]).verdict == :over_limit
  expect Plan(creek(), flood, 190, [1100]).verdict == :workable
}

test "one release that isn't a multiple of the step spoils a schedule, and 0 is a multiple" {
  river = River { ..creek(), step: 100 }
  var schedule: List<Flow> = [1100, 0, 1000]
  expect Plan(river, no_forecast, 1, schedule).verdict == :workable
  at = each(0..3)
  schedule[at] = each(1, 999, 1050, 1101)
  plan = Plan(river, no_forecast, 1, schedule)
  expect plan.verdict == :off_step and plan.first_off_step() == at and plan.schedule == schedule
}
