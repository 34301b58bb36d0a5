// A slow model that moves water down a river a day at a time, and small rivers to try it on. It
// shares no code with the page, and never adds up the delays.
import ./plan { Schedule }
import ./river { Flow, Inlet, River, Stretch, Tenths }

pub type Small = Int where 0 <= it <= 60
pub type Smalls = List<Small> where 1 <= it.size <= 20
pub data Reach { delay: Small, seepage: Small, loss: Small, narrowing: Small }
pub type Reaches = List<Reach> where 1 <= it.size <= 12

// These figures are scaled so that a release often falls near the threshold or a limit.
pub data Sketch { existing: Small, threshold: Small, bypass: Small, reaches: Reaches }

pub fn Sketch.river(self) -> River {
  var stretches = List<Stretch>()
  for id, reach in @reaches {
    stretches.push(Stretch {
      id,
      name: "",
      delay: reach.delay,
      seepage: reach.seepage / 4,
      loss: Tenths.units(reach.loss * 3),
      limit: 300 - reach.narrowing * 4,
    })
  }

  River {
    existing: @existing,
    stretches,
    inlet: Inlet { threshold: @threshold, share: Tenths.units(1000 - @bypass * 13) },
  }
}

pub fn schedule_of(sizes: Smalls) -> Schedule {
  var schedule = List<Flow>()
  for size in sizes { schedule.push(size * 4) }
  schedule
}

// `gauges` has the whole flow at each gauge, and `filled` is the released water in the wetland.
pub data Evening { gauges: List<Int>, filled: Int }

// Runs from the first day's release until the last day's has passed the inlet.
pub fn run_river(river: River, releases: [Int]) -> List<Evening> {
  // A stretch holds one entry for each day of its delay, which is none if no release is in it.
  var queues = river.stretches.map(stretch => List<Int?>.filled(stretch.delay, none))
  var evenings = List<Evening>(), filled = 0, passed = 0
  while passed < releases.size {
    var water: Int? = releases.get(evenings.size)
    var gauges: List<Int> = [river.existing + (water else 0)]
    for at, stretch in river.stretches {
      queues[at].push(water)
      water = queues[at].remove(0).map(flow => after_losses(stretch, flow))
      gauges.push(river.existing + (water else 0))
    }

    if water is some(arriving) {
      filled += taken(river, arriving)
      passed += 1
    }

    evenings.push(Evening { gauges, filled })
  }

  evenings
}

fn after_losses(stretch: Stretch, flow: Int) -> Int {
  unsoaked = flow - min(flow, stretch.seepage)
  unsoaked - (unsoaked * stretch.loss.units).ceil_div(1000)
}

// Stacks the released megaliters on the existing flow, and takes a share of those over the inlet.
fn taken(river: River, arriving: Int) -> Int {
  var thousandths = 0
  for level in river.existing + 1..=river.existing + arriving {
    if level > river.inlet.threshold { thousandths += river.inlet.share.units }
  }

  thousandths / 1000
}

// Says of each stretch whether either end of it was ever over its limit.
pub fn flooded(river: River, evenings: [Evening]) -> List<Bool> {
  List.filled_by(river.stretches.size, at => {
    evenings.any(it => max(it.gauges[at], it.gauges[at + 1]) > river.stretches[at].limit)
  })
}
