import ./samples { creek }

test "the release is worked out back through the inlet and each stretch" {
  expect arrival_for(creek().inlet, 200, 190) == 680
  expect inflow_for(creek().stretches[1], 680) == 900
  expect release_for(creek(), 200, 190) == 1100
}

test "each step rounds up" {
  // The inlet needs 302, which takes 377.5 + 50 above the lower stretch, and 475.6 + 100 at the
  // dam.
  expect release_for(creek(), 200, 1) == 576
}

test "a river that's already over the inlet needs no lift" {
  expect arrival_for(creek().inlet, 700, 30) == 60
}

test "no release gets through a closed inlet, or a stretch that loses everything" {
  var closed = creek(), dry = creek()
  closed.inlet.share = 0
  dry.stretches[0].loss = 100
  expect release_for(closed, 200, 1) is none
  expect release_for(dry, 200, 1) is none
}

test "huge losses give no answer, and don't overflow" {
  sieve = Stretch { ..creek().stretches[0], loss: 99.9 }
  expect release_for(River { ..creek(), stretches: List.filled(12, sieve) }, 200, 1000) is none
}

test "the largest release is worked out back from every limit" {
  expect largest_release(creek(), 200) == 1101
  expect largest_release(creek(), 500) == 767

  // The upper stretch soaks all of this up, so none reaches the lower one, which is full.
  expect largest_release(creek(), 1100) == 101
  expect largest_release(creek(), 1101) is none
}
