import ./outlook { no_forecast }
import ./samples { creek }
import ./sharing { spread }

test "the odd megaliters go to the first days" {
  expect even_plan(creek(), no_forecast, 380, 2)?.schedule == [1100, 1100]
  expect even_plan(creek(), no_forecast, 568, 3)?.schedule == [1100, 1098, 1098]
}

// At 1,000 ML/day the creek has room for 20 ML more in the wetland, and at 1,100 for none.
test "a day takes the most that it can, and the others share the remainder" {
  plan = even_plan(creek(), Outlook { first: 1, flows: [1000, 1100] }, 399, 4)
  expect plan?.days.map(day => day.ledger.wetland) == [190, 20, 0, 189]
  expect plan?.schedule == [1100, 212, 0, 1098] and plan?.verdict == :workable
}

test "the parts are simply equal if no schedule of that length is workable" {
  (flow, need) = each((1000, 401), (1101, 5))
  plan = even_plan(creek(), Outlook { first: 1, flows: [flow] }, need, 3)
  expect plan?.days.map(day => day.ledger.wetland) == spread(need, 3).map(part => Int(part))
  expect plan?.verdict == :over_limit
}

// 1,000 ML puts 154 in the wetland, and 1,100 puts in 190.
test "each release is rounded up to the step, and a day with no part still has none" {
  river = River { ..creek(), step: 100 }
  expect even_plan(river, no_forecast, 308, 2)?.schedule == [1000, 1000]
  plan = even_plan(river, no_forecast, 309, 2)
  expect plan?.schedule == [1100, 1000] and plan?.total.wetland == 344
  expect even_plan(river, no_forecast, 1, 3)?.schedule == [600, 0, 0]
}

// On 1,000 ML/day the creek takes a release of 212 ML at most, and 200 puts 16 in the wetland.
test "a day passes on what rounding up would take over a limit" {
  plan = even_plan(River { ..creek(), step: 100 }, Outlook { first: 1, flows: [1000] }, 40, 2)
  expect plan?.schedule == [700, 200] and plan?.verdict == :workable
}

// The largest multiple of 999 is 999,999, which puts 359,793 in the wetland. 1 ML more puts in
// 359,794.
test "no release is rounded up past the largest that there can be" {
  expect even_plan(creek(), no_forecast, 359_794, 1)?.schedule == [1_000_000]
  river = River { ..creek(), step: 999 }
  expect even_plan(river, no_forecast, 359_793, 1)?.schedule == [999_999]
  expect even_plan(river, no_forecast, 359_794, 1) is none
}
