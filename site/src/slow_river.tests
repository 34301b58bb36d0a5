// A slow model that moves water down a river a day at a time, and small rivers to try it on. It
// shares no code with the page, and never adds up the delays.
import ./outlook { Outlook }
import ./plan { Schedule }
import ./river { Flow, Inlet, River, Stretch, Tenths }

pub type Small = Int where 0 <= it <= 60
pub type Smalls = List<Small> where 1 <= it.size <= 20
pub data Reach { delay: Small, seepage: Small, loss: Small, narrowing: Small }
pub type Reaches = List<Reach> where 1 <= it.size <= 12

// These figures are scaled so that a release often falls near the threshold or a limit.
pub data Sketch {
  existing: Small,
  threshold: Small,
  bypass: Small,
  reaches: Reaches,
  forecast: Smalls?,
  lead: Small,
}

// The forecast begins within five days of the start, either way.
pub fn Sketch.outlook(self) -> Outlook {
  var flows = List<Flow>()
  if @forecast is some(sizes) {
    for size in sizes { flows.push(size * 2) }
  }

  Outlook { first: i32(@lead % 11 - 5), flows }
}

pub fn Sketch.river(self) -> River {
  var stretches = List<Stretch>()
  for id, reach in @reaches {
    stretches.push(Stretch {
      id,
      name: "",
      delay: reach.delay,
      seepage: reach.seepage / 4,
      loss: Tenths.units(reach.loss * 3),
      limit: 300 - reach.narrowing * 4,
    })
  }

  River {
    existing: @existing,
    stretches,
    inlet: Inlet { threshold: @threshold, share: Tenths.units(1000 - @bypass * 13) },
  }
}

pub fn schedule_of(sizes: Smalls) -> Schedule {
  var schedule = List<Flow>()
  for size in sizes { schedule.push(size * 4) }
  schedule
}

// `gauges` has the whole flow at each gauge, and `is_scheduled` says whether that's one of the
// schedule's days. `filled` is the released water in the wetland, and `own` is the river's.
pub data Evening { gauges: List<Int>, is_scheduled: List<Bool>, filled: Int, own: Int }

// A day's water. It has no release if it isn't one of the schedule's days.
data Parcel { day: Int, existing: Int, release: Int? }

fn parcel_for(river: River, outlook: Outlook, releases: [Int], day: Int) -> Parcel {
  var existing: Int = river.existing
  for at, flow in outlook.flows {
    if outlook.first + at == day { existing = flow }
  }

  Parcel { day, existing, release: releases.get(day) }
}

// Runs from the first day's release until the last day's has passed the inlet.
pub fn run_river(river: River, outlook: Outlook, releases: [Int]) -> List<Evening> {
  // A stretch holds a parcel for each day of its delay, and the oldest is nearest the inlet.
  var queues = List<List<Parcel>>(), earlier = 0
  for stretch in river.stretches {
    var queue = List<Parcel>()
    for _ in 0..stretch.delay {
      earlier -= 1
      queue.insert(0, parcel_for(river, outlook, releases, earlier))
    }

    queues.push(queue)
  }

  var evenings = List<Evening>(), filled = 0, passed = 0
  while passed < releases.size {
    var water = parcel_for(river, outlook, releases, evenings.size)
    var parcels: List<Parcel> = [water]
    for at, stretch in river.stretches {
      queues[at].push(water)
      water = queues[at].remove(0)
      water.release = water.release.map(flow => after_losses(stretch, flow))
      parcels.push(water)
    }

    if water.release is some(arriving) {
      filled += taken(river.inlet, water.existing, arriving)
      passed += 1
    }

    evenings.push(Evening {
      gauges: parcels.map(parcel => parcel.existing + (parcel.release else 0)),
      is_scheduled: parcels.map(parcel => parcel.release is not none),
      filled,
      own: own_by(river.inlet, outlook, water.day),
    })
  }

  evenings
}

fn own_by(inlet: Inlet, outlook: Outlook, day: Int) -> Int {
  var own = 0
  for at, flow in outlook.flows {
    if outlook.first + at <= day { own += taken(inlet, 0, flow) }
  }

  own
}

fn after_losses(stretch: Stretch, flow: Int) -> Int {
  unsoaked = flow - min(flow, stretch.seepage)
  unsoaked - (unsoaked * stretch.loss.units).ceil_div(1000)
}

// Stacks the released megaliters on the existing flow, and takes a share of those over the inlet.
fn taken(inlet: Inlet, existing: Int, arriving: Int) -> Int {
  var thousandths = 0
  for level in existing + 1..=existing + arriving {
    if level > inlet.threshold { thousandths += inlet.share.units }
  }

  thousandths / 1000
}

// Says of each stretch whether either end of it was over its limit on one of the schedule's days.
pub fn flooded(river: River, evenings: [Evening]) -> List<Bool> {
  List.filled_by(river.stretches.size, at => {
    limit = river.stretches[at].limit
    evenings.any(it => [at, at + 1].any(end => it.is_scheduled[end] and it.gauges[end] > limit))
  })
}
