// Works backward from what the wetland needs in a day to what the dam has to release. Each step
// returns the least flow that's enough, or none if no flow up to `max_flow` is.
import ./passage { fits, left_at, yield_of }
import ./river { Flow, Inlet, Need, River, Stretch, max_flow, whole }

spec fn is_at_least(flow: Flow, least: Need?) -> Bool { least is some(floor) and flow >= floor }

fn arrival_for(inlet: Inlet, existing: Flow, wanted: Need) -> Need? {
  claim every flow: Flow {
    (inlet.delivered(existing, flow) >= wanted) == is_at_least(flow, result)
  }

  claim if result is some(flow) { inlet.delivered(existing, flow) == wanted }

  share = inlet.share.units
  if share == 0 { return none }
  Need.of(inlet.lift(existing) + (wanted * whole).ceil_div(share))
}

fn inflow_for(stretch: Stretch, wanted: Need) -> Need? {
  claim every flow: Flow {
    (stretch.outflow(flow) >= wanted) == is_at_least(flow, result)
  }

  claim if result is some(flow) { stretch.outflow(flow) == wanted }

  kept = whole - stretch.loss.units
  if kept == 0 { return none }
  Need.of(stretch.seepage + (wanted * whole).ceil_div(kept))
}

pub fn release_for(river: River, existing: Flow, wanted: Need) -> Need? {
  // The answer delivers exactly what's wanted, and any smaller release falls short.
  claim if result is some(release) { yield_of(river, existing, release) == wanted }
  claim every release: Flow {
    (yield_of(river, existing, release) >= wanted) == is_at_least(release, result)
  }

  var needed = arrival_for(river.inlet, existing, wanted)
  for at, stretch in reverse river.stretches {
    // `needed` is the least that has to reach the gauge, and is exactly enough.
    invariant every release: Flow {
      (yield_of(river, existing, release) >= wanted)
        == is_at_least(left_at(river, release, at), needed)
    }

    invariant every release: Flow {
      if needed is some(outflow) and left_at(river, release, at) == outflow {
        yield_of(river, existing, release) == wanted
      }
    }

    if needed is some(outflow) { needed = inflow_for(stretch, outflow) }
  }

  needed
}

// Works up from the limits in the same way. It returns none if the existing flow breaks one alone.
pub fn largest_release(river: River, existing: Flow) -> Flow? {
  claim every release: Flow {
    fits(river, existing, release) == (result is some(largest) and release <= largest)
  }

  var most: Flow = max_flow
  for at, stretch in reverse river.stretches {
    // `most` is the most that may reach the gauge, for the limits from there down.
    invariant every release: Flow {
      (left_at(river, release, at) <= most) == every below in at..river.stretches.size {
        existing + left_at(river, release, below) <= river.stretches[below].limit
      }
    }

    headroom = try Flow.of(stretch.limit - existing)
    too_much = if most < max_flow { inflow_for(stretch, most + 1) } else { none }
    most = if too_much is some(inflow) { min(inflow - 1, headroom) } else { headroom }
  }

  most
}
