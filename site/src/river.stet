// A river from a dam down to a wetland's inlet, and what each part of it does to a day's water.
// All water is counted in whole megaliters (ML), and rounding never favors the wetland.

// These limits are far beyond any Australian river. They keep the sums and the drawings in range.
pub const max_flow = 1_000_000
pub const max_stretches = 12

pub type Flow = Int where 0 <= it <= max_flow, "Enter a whole number from 0 to 1,000,000."
pub type Need = Int where 1 <= it <= max_flow, "Enter a whole number from 1 to 1,000,000."
pub type Delay = Int where 0 <= it <= 60, "Enter a whole number of days from 0 to 60."
pub type Step = Int where 1 <= it <= 1000, "Enter a whole number from 1 to 1,000."
pub type Tenths = Decimal(1)
pub type Percent = Tenths where 0 <= it <= 100, "Enter a percentage from 0 to 100."

// A Percent's units are tenths, so 100% has this many.
pub const whole = 1000

// Each day, a stretch soaks up `seepage` ML of the released water, and then loses `loss` percent
// of the rest. `limit` is the most that it can carry, counting the existing flow.
pub data Stretch {
  key id: Int,
  name: Text,
  delay: Delay,
  seepage: Flow,
  loss: Percent,
  limit: Flow,
}

// The wetland takes `share` percent of whatever flows above `threshold`.
pub data Inlet { threshold: Flow, share: Percent }

pub type Stretches = List<Stretch> where 1 <= it.size <= max_stretches

// `existing` is the flow with no release, on any date that has no forecast. It's the same all the
// way down, since it's measured after its own losses. The dam's gates can only be set to a multiple
// of `step`.
pub data River { existing: Flow, stretches: Stretches, inlet: Inlet, step: Step = 1 }

pub fn River.can_release(self, release: Flow) -> Bool { release % @step == 0 }

// Returns the largest release that the gates can be set to, up to `most`.
pub fn River.round_down(self, most: Flow) -> Flow {
  claim @can_release(result) and most - @step < result <= most
  claim every release: Flow {
    if @can_release(release) and release <= most { release <= result }
  }

  most / @step * @step
}

// Returns the smallest from `least` on, or none if that's over `max_flow`.
pub fn River.round_up(self, least: Flow) -> Flow? {
  claim if result is some(found) { @can_release(found) and least <= found < least + @step }
  claim every release: Flow {
    if @can_release(release) and release >= least { result is some(found) and found <= release }
  }

  Flow.of(least.ceil_div(@step) * @step)
}

// An edit finds its stretch by the id, so no two may share one.
pub spec fn has_distinct_ids(river: River) -> Bool {
  every later, stretch in river.stretches {
    every earlier in 0..later { river.stretches[earlier].id != stretch.id }
  }
}

// Returns how much of the released water that enters this stretch in a day comes out of it.
pub fn Stretch.outflow(self, inflow: Flow) -> Flow {
  claim result <= inflow
  claim if inflow <= @seepage { result == 0 }
  claim if inflow > @seepage {
    result * 1000 <= (inflow - @seepage) * (1000 - @loss.units) < (result + 1) * 1000
  }

  max(inflow - @seepage, 0) * (whole - @loss.units) / whole
}

// Returns what enters the wetland in a day when the whole river carries `flow`.
pub fn Inlet.intake(self, flow: Int) -> Int {
  require 0 <= flow <= 2 * max_flow
  claim if flow <= @threshold { result == 0 }
  claim if flow > @threshold {
    result * 1000 <= (flow - @threshold) * @share.units < (result + 1) * 1000
  }

  // The wetland never drains the river to below its own inlet.
  claim result == 0 or flow - result >= @threshold

  max(flow - @threshold, 0) * @share.units / whole
}

// Returns how much of the released water that reaches the inlet in a day enters the wetland. A
// release gets no credit for what the existing flow would have put there anyway.
pub fn Inlet.delivered(self, existing: Flow, arriving: Flow) -> Flow {
  claim result <= arriving
  claim result * 1000 <= arriving * @share.units
  claim if existing + arriving <= @threshold { result == 0 }
  claim if existing <= @threshold { result == @intake(existing + arriving) }

  // Once the river is over the inlet, a release is credited with its own share, rounded down.
  claim if existing >= @threshold { arriving * @share.units < (result + 1) * 1000 }

  // The existing flow's share rounds down too, so together they may leave 1 ML uncounted.
  claim 0 <= @intake(existing + arriving) - @intake(existing) - result <= 1

  max(arriving - @lift(existing), 0) * @share.units / whole
}

// Returns what the wetland takes in a day with no release at all.
pub fn River.natural_intake(self) -> Int { @inlet.intake(@existing) }

// Returns how far the river has to rise before it reaches the inlet.
pub fn Inlet.lift(self, existing: Flow) -> Flow { max(@threshold - existing, 0) }

// Returns how many days water takes to get through the first `count` stretches.
pub fn River.days_through(self, count: Size) -> Int {
  require count <= @stretches.size
  claim 0 <= result <= 60 * count

  @stretches[..count].sum(stretch => stretch.delay)
}

pub fn River.travel_days(self) -> Int { @days_through(@stretches.size) }

// Each gauge is its own stretch's delay behind the one above it.
pub proof fn delays_add_up(river: River, stretch: Size) {
  require stretch < river.stretches.size
  claim river.days_through(stretch + 1)
    == river.days_through(stretch) + river.stretches[stretch].delay
  claim river.days_through(stretch) <= river.travel_days()
}

// Adds a stretch just above the inlet. It loses nothing and has the same limit as the one before
// it, so the releases stay as they are until its figures are entered.
pub fn River.add_stretch(edit self) {
  claim if has_distinct_ids(old self) { has_distinct_ids(self) }

  if @stretches.size == max_stretches { return }
  var id = 1
  while @stretches.any(stretch => stretch.id == id) { id += 1 }
  limit = @stretches[@stretches.size - 1].limit
  @stretches.push(Stretch { id, name: "", delay: 1, seepage: 0, loss: 0, limit })
}

pub fn River.remove_stretch(edit self, id: Int) {
  claim if has_distinct_ids(old self) { has_distinct_ids(self) }

  at = @stretches.find_where(stretch => stretch.id == id) else return
  if @stretches.size > 1 { _ = @stretches.remove(at) }
}
