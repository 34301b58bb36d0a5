import ./outlook { no_forecast }
import ./samples { creek }

test "each broken limit gets its own sentence, and so does a shortfall" {
  expect problems(Plan(creek(), no_forecast, 500, [0, 1801, 500])) == [
    "Upper would carry 2,001 ML/day, and its limit is 2,000 ML/day.",
    "Lower would carry 1,730 ML/day, and its limit is 1,100 ML/day.",
    "The wetland gets 442 ML, which is 58 ML short.",
  ]
}

test "only the first day that's off the step is named, after the other problems" {
  river = River { ..creek(), step: 1000 }
  expect problems(Plan(river, no_forecast, 500, [0, 1801, 500])) == [
    "Upper would carry 2,001 ML/day, and its limit is 2,000 ML/day.",
    "Lower would carry 1,730 ML/day, and its limit is 1,100 ML/day.",
    "The wetland gets 442 ML, which is 58 ML short.",
    "Day 2's release isn't a multiple of 1,000 ML.",
  ]
}
