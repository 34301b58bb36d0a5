import ./outlook { no_forecast }
import ./river { Inlet, Stretch, Tenths }
import ./samples { creek }

test "the odd megaliters go to the first days" {
  expect even_plan(creek(), no_forecast, 380, 2)?.schedule == [1100, 1100]
  expect even_plan(creek(), no_forecast, 568, 3)?.schedule == [1100, 1098, 1098]
}

test "a shorter release uses less water, until the channel can't carry it" {
  options = options_for(creek(), no_forecast, 380)
  expect options.size == 180
  expect options[..4].map(option => option.total.released) == [1628, 2200, 2775, 3348]
  expect options[..3].map(option => option.verdict) == [:over_limit, :workable, :workable]
  expect best_of(options)?.days == 2
}

test "the shortest release wins a tie" {
  var river = River { ..creek(), existing: 500 }
  for edit stretch in river.stretches { (stretch.seepage, stretch.loss) = (0, 0) }
  expect best_of(options_for(river, no_forecast, 900))?.days == 3
}

test "nothing is offered if the channel can't hold enough to reach the inlet" {
  var river = creek()
  river.stretches[1].limit = 600
  expect best_of(options_for(river, no_forecast, 380)) is none
}

test "a tiny need isn't spread over more days than it has megaliters" {
  expect options_for(creek(), no_forecast, 3).map(option => option.days) == [1, 2, 3]
  expect even_plan(creek(), no_forecast, 1, 3)?.schedule == [576, 0, 0]
}

type Small = Int where 0 <= it <= 60

// A slow model, which shares no code with the planner. It returns what a release puts in the
// wetland, or none if it breaks a limit.
fn model_inflow(river: River, release: Int) -> Int? {
  var flow = release
  for stretch in river.stretches {
    if river.existing + flow > stretch.limit { return none }
    flow -= min(flow, stretch.seepage)
    flow -= (flow * stretch.loss.units).ceil_div(1000)
  }

  (over, share) = (river.existing - river.inlet.threshold, river.inlet.share.units)
  (max(over + flow, 0) - max(over, 0)) * share / 1000
}

fn model_total(river: River, need: Int, days: Int) -> Int? {
  var total = 0
  for day in 0..days {
    var release = 0
    while (try model_inflow(river, release)) < (need + day) / days { release += 1 }
    total += release
  }

  total
}

test "the planner agrees with trying every release forward" (
  need: Small,
  existing: Small,
  threshold: Small,
  share: Small,
  parts: [(Small, Small, Small); 2],
) {
  var river = River {
    ..creek(),
    existing,
    inlet: Inlet { threshold, share: Tenths.units(1000 - share * 16) },
  }

  for at, (seepage, loss, limit) in parts {
    edit stretch = river.stretches[at]
    (stretch.seepage, stretch.loss, stretch.limit) =
      (seepage, Tenths.units(loss * 7), 200 - limit * 3)
  }

  wanted = need + 1
  totals =
    List.filled_by(wanted, at => model_total(river, wanted, at + 1)).filter_map(total => total)
  expect best_of(options_for(river, no_forecast, wanted))?.total.released == totals.min()
}
