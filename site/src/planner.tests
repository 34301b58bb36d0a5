import ./outlook { no_forecast }
import ./river { Flow, Inlet, Stretch, Tenths, max_flow }
import ./samples { creek }
import ./slow_river { Sketch, Small }

test "a shorter release uses less water, until the channel can't carry it" {
  options = options_for(creek(), no_forecast, 380)
  expect options.size == 180
  expect options[..4].map(option => option.total.released) == [1628, 2200, 2775, 3348]
  expect options[..3].map(option => option.verdict) == [:over_limit, :workable, :workable]
  expect best_of(options)?.days == 2
}

test "the shortest release wins a tie" {
  var river = River { ..creek(), existing: 500 }
  for edit stretch in river.stretches { (stretch.seepage, stretch.loss) = (0, 0) }
  expect best_of(options_for(river, no_forecast, 900))?.days == 3
}

test "nothing is offered if the channel can't hold enough to reach the inlet" {
  var river = creek()
  river.stretches[1].limit = 600
  expect best_of(options_for(river, no_forecast, 380)) is none
}

test "a tiny need isn't spread over more days than it has megaliters" {
  expect options_for(creek(), no_forecast, 3).map(option => option.days) == [1, 2, 3]
  expect even_plan(creek(), no_forecast, 1, 3)?.schedule == [576, 0, 0]
}

test "a tiny need waits for a day with room, however many days that takes" {
  options = options_for(creek(), Outlook { first: 0, flows: [1100, 1100, 1100] }, 1)
  expect options.map(option => (Int(option.days), option.verdict))
    == [(1, :over_limit), (4, :workable)]
}

test "there's a schedule to show even if only some days are within any release's reach" {
  var river = creek()
  river.inlet.threshold = 900_000
  options = options_for(river, Outlook { first: 2, flows: [900_000] }, 1)
  expect options.map(option => (Int(option.days), option.verdict)) == [(3, :over_limit)]
}

test "nothing is workable if every multiple of the step is too low or too high" {
  options = options_for(River { ..creek(), step: 560 }, no_forecast, 380)
  expect options.size == 180 and options.all(option => option.verdict == :over_limit)
}

// A slow model, which shares no code with the planner. It returns what a release puts in the
// wetland, or none if it breaks a limit.
fn model_inflow(river: River, release: Int) -> Int? {
  var flow = release
  for stretch in river.stretches {
    if river.existing + flow > stretch.limit { return none }
    flow -= min(flow, stretch.seepage)
    flow -= (flow * stretch.loss.units).ceil_div(1000)
  }

  (over, share) = (river.existing - river.inlet.threshold, river.inlet.share.units)
  (max(over + flow, 0) - max(over, 0)) * share / 1000
}

fn model_total(river: River, need: Int, days: Int) -> Int? {
  var total = 0
  for day in 0..days {
    var release = 0
    while (try model_inflow(river, release)) < (need + day) / days { release += river.step }
    total += release
  }

  total
}

test "the planner agrees with trying every release forward" (
  need: Small,
  existing: Small,
  threshold: Small,
  share: Small,
  parts: [(Small, Small, Small); 2],
  coarseness: Small,
) {
  var river = River {
    ..creek(),
    existing,
    inlet: Inlet { threshold, share: Tenths.units(1000 - share * 16) },
    step: each(1, coarseness + 2),
  }

  for at, (seepage, loss, limit) in parts {
    edit stretch = river.stretches[at]
    (stretch.seepage, stretch.loss, stretch.limit) =
      (seepage, Tenths.units(loss * 7), 200 - limit * 3)
  }

  wanted = need + 1
  totals =
    List.filled_by(wanted, at => model_total(river, wanted, at + 1)).filter_map(total => total)
  expect best_of(options_for(river, no_forecast, wanted))?.total.released == totals.min()
}

// Lists the least multiple of the step for 0 ML, 1 ML and so on, as far as the limits allow on this
// flow.
fn model_prices(river: River, existing: Flow) -> List<Int> {
  var prices = List<Int>(), release = 0
  while model_inflow(River { ..river, existing }, release) is some(inflow) {
    while inflow >= prices.size { prices.push(release) }
    release += river.step
  }

  prices
}

// Deals the need out a megaliter at a time, round the days that still have room.
fn model_schedule(prices: [List<Int>], need: Int) -> List<Int>? {
  if prices.any(day => day.is_empty()) or prices.sum(day => day.size - 1) < need { return none }
  var parts = List.filled(prices.size, 0), day = 0
  while parts.sum() < need {
    if parts[day] + 1 < prices[day].size { parts[day] += 1 }
    day = (day + 1) % prices.size
  }

  List.filled_by(parts.size, at => prices[at][parts[at]])
}

// Says whether a release is the least multiple that's enough for a part, whatever the limits.
fn is_least_by_model(take river: River, release: Int, part: Int) -> Bool {
  for edit stretch in river.stretches { stretch.limit = max_flow }
  release % river.step == 0
    and (model_inflow(river, release) is some(inflow) and inflow >= part)
    and (release == 0 or (model_inflow(river, release - river.step) is some(less) and less < part))
}

test "on any forecast, the planner agrees with dealing out one megaliter at a time" (
  sketch: Sketch,
  need: Small,
  coarseness: Small,
) {
  river = River { ..sketch.river(), step: each(1, coarseness + 2) }
  (outlook, wanted) = (sketch.outlook(), need + 1)
  usual = model_prices(river, river.existing)
  var prices = List.filled(max_days, usual)
  for at, flow in outlook.flows {
    if outlook.first + at >= 0 { prices[outlook.first + at] = model_prices(river, flow) }
  }

  // After the forecast, every day is the same, and no more than `wanted` of them can take a part.
  var totals = List<(Int, Int)>()
  for days in 1..=wanted + 26 {
    plan = even_plan(river, outlook, wanted, days) else panic("a sketch's inlet can be reached")
    if model_schedule(prices[..days], wanted) is some(schedule) {
      expect plan.verdict == :workable and plan.schedule.map(release => Int(release)) == schedule
      totals.push((schedule.sum(), days))
    } else {
      expect plan.verdict == :over_limit
      parts = List.filled_by(days, day => (wanted + days - 1 - day) / days)
      if river.step == 1 { expect plan.days.map(day => day.ledger.wetland) == parts }
      for at, day in plan.days {
        expect is_least_by_model(
          River { ..river, existing: day.existing },
          plan.schedule[at],
          parts[at],
        )
      }
    }
  }

  best = best_of(options_for(river, outlook, wanted))
  expect best.map(option => (option.total.released, Int(option.days))) == totals.min()
}
