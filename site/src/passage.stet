// Follows one day's release from the dam to the wetland. Days never mix, since each stretch delays
// all of its water by the same time.
import ./river { Flow, River }

// Where released water ends up.
pub data Ledger { released: Int, lost: Int = 0, wetland: Int = 0, downstream: Int = 0 }

pub spec fn is_balanced(ledger: Ledger) -> Bool {
  ledger.released == ledger.lost + ledger.wetland + ledger.downstream
    and ledger.lost >= 0
    and ledger.wetland >= 0
    and ledger.downstream >= 0
}

pub fn Ledger.plus(self, other: Ledger) -> Ledger {
  Ledger {
    released: @released + other.released,
    lost: @lost + other.lost,
    wetland: @wetland + other.wetland,
    downstream: @downstream + other.downstream,
  }
}

// `existing` is the flow that the release rides on, in every stretch. `flows` has what's left of
// the release at each gauge. Gauge 0 is at the dam, and there's one at the end of each stretch, so
// the last is at the inlet.
pub data Passage { existing: Flow, flows: List<Flow>, ledger: Ledger }

// Returns the whole flow at a gauge, counting the existing flow.
pub fn Passage.level_at(self, gauge: Size) -> Int { @existing + @flows[gauge] }

// What's left of a release at a gauge.
pub spec fn left_at(river: River, release: Flow, gauge: Int) -> Flow {
  require 0 <= gauge <= river.stretches.size
  claim result <= release

  if gauge == 0 { return release }
  river.stretches[gauge - 1].outflow(left_at(river, release, gauge - 1))
}

// What a release puts in the wetland.
pub spec fn yield_of(river: River, existing: Flow, release: Flow) -> Flow {
  river.inlet.delivered(existing, left_at(river, release, river.stretches.size))
}

// A stretch carries the most at its top, before it has lost anything.
pub spec fn fits(river: River, existing: Flow, release: Flow) -> Bool {
  every at in 0..river.stretches.size {
    existing + left_at(river, release, at) <= river.stretches[at].limit
  }
}

// A smaller release is still no larger at any gauge, by induction down the river.
pub proof fn less_stays_less(river: River, low: Flow, high: Flow, gauge: Int) {
  require low <= high and 0 <= gauge <= river.stretches.size
  claim left_at(river, low, gauge) <= left_at(river, high, gauge)

  if gauge > 0 { less_stays_less(river, low, high, gauge - 1) }
}

pub proof fn less_fits(river: River, existing: Flow, low: Flow, high: Flow) {
  require low <= high and fits(river, existing, high)
  claim fits(river, existing, low)

  prove every gauge in 0..river.stretches.size {
    left_at(river, low, gauge) <= left_at(river, high, gauge)
  } by {
    // A smaller release is still no larger at any gauge.
    less_stays_less(river, low, high, gauge)
  }
}

pub proof fn less_yields_less(river: River, existing: Flow, low: Flow, high: Flow) {
  require low <= high
  claim yield_of(river, existing, low) <= yield_of(river, existing, high)

  less_stays_less(river, low, high, river.stretches.size)
}

// Nor does the gap between two releases ever widen.
proof fn gap_never_widens(river: River, low: Flow, high: Flow, gauge: Int) {
  require low <= high and 0 <= gauge <= river.stretches.size
  claim 0 <= left_at(river, high, gauge) - left_at(river, low, gauge) <= high - low

  if gauge > 0 { gap_never_widens(river, low, high, gauge - 1) }
}

pub proof fn extra_yields_at_most_itself(river: River, existing: Flow, low: Flow, high: Flow) {
  require low <= high
  claim yield_of(river, existing, high) - yield_of(river, existing, low) <= high - low

  gap_never_widens(river, low, high, river.stretches.size)
}

pub spec fn is_passage_of(river: River, existing: Flow, release: Flow, passage: Passage) -> Bool {
  passage.existing == existing
    and passage.flows.size == river.stretches.size + 1
    and passage.ledger.released == release
    and passage.ledger.lost == release - left_at(river, release, river.stretches.size)
    and passage.ledger.wetland == yield_of(river, existing, release)
    and every gauge, flow in passage.flows { flow == left_at(river, release, gauge) }
}

pub fn follow(river: River, existing: Flow, release: Flow) -> Passage {
  spec inlet = river.stretches.size
  claim result.existing == existing and result.flows.size == inlet + 1
  claim every gauge in 0..=inlet { result.flows[gauge] == left_at(river, release, gauge) }
  claim result.ledger.released == release and is_balanced(result.ledger)
  claim result.ledger.lost == release - result.flows[inlet]
  claim result.ledger.wetland == yield_of(river, existing, release)

  // The pulse only ever shrinks, and nothing enters the wetland unless it tops the threshold.
  claim every gauge in 0..inlet { result.flows[gauge + 1] <= result.flows[gauge] }
  claim result.ledger.wetland == 0 or existing + result.flows[inlet] > river.inlet.threshold

  var flows: List<Flow> = [release], flow = release, lost = 0
  for stretch in river.stretches {
    outflow = stretch.outflow(flow)
    lost += flow - outflow
    flow = outflow
    flows.push(flow)
  }

  wetland = river.inlet.delivered(existing, flow)
  ledger = Ledger { released: release, lost, wetland, downstream: flow - wetland }
  Passage { existing, flows, ledger }
}
