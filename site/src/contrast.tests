import ./outlook { no_forecast }
import ./samples { creek }

expect daily_toll(creek(), 200) == 575

test "the thinned release is the best one's water, spread out" {
  expect contrast_for(creek(), no_forecast, 380, 2, 3)?.thinned.schedule == [734, 733, 733]
  expect contrast_for(creek(), no_forecast, 380, 2, 1)?.thinned.schedule.size == 6
}

test "there's nothing to compare when no release is longer than the best" {
  expect contrast_for(creek(), no_forecast, 380, 180, 180) is none
  expect contrast_for(creek(), no_forecast, 1, 1, 1) is none
}

test "the thinned release is shared out in whole steps, even if some days then have none" {
  thinned = contrast_for(River { ..creek(), step: 100 }, no_forecast, 380, 2, 3)?.thinned
  expect thinned?.schedule == [800, 700, 700]
  thinnest = contrast_for(River { ..creek(), step: 1000 }, no_forecast, 300, 2, 3)?.thinned
  expect thinnest?.schedule == [1000, 1000, 0]
}
