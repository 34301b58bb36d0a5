import ./river { Inlet, Stretch, Tenths }
import ./samples { creek }

test "the odd megaliters go to the first days" {
  expect even_plan(creek(), 380, 2)?.schedule == [1100, 1100]
  expect even_plan(creek(), 568, 3)?.schedule == [1100, 1098, 1098]
}

test "a shorter release uses less water, until the channel can't carry it" {
  options = options_for(creek(), 380)
  expect options.size == 180
  expect options[..4].map(option => option.total.released) == [1628, 2200, 2775, 3348]
  expect options[..3].map(option => option.verdict) == [:over_limit, :workable, :workable]
  expect best_of(options)?.days == 2
}

test "the shortest release wins a tie" {
  var river = River { ..creek(), existing: 500 }
  for edit stretch in river.stretches { (stretch.seepage, stretch.loss) = (0, 0) }
  expect best_of(options_for(river, 900))?.days == 3
}

test "nothing is offered if the channel can't hold enough to reach the inlet" {
  var river = creek()
  river.stretches[1].limit = 600
  expect best_of(options_for(river, 380)) is none
}

test "a tiny need isn't spread over more days than it has megaliters" {
  expect options_for(creek(), 3).map(option => option.days) == [1, 2, 3]
  expect even_plan(creek(), 1, 3)?.schedule == [576, 0, 0]
}
