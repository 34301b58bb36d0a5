// Where a plan's water is on each date. A `moment` counts as an Elapsed does, but may fall between
// two dates.
import ./elapsed { Elapsed, day_at, day_at_inlet, when_at, when_at_inlet }
import ./passage { Passage }
import ./plan { Plan }
import ./river { Flow, max_flow }

// Returns when the last of the release passes the inlet.
pub fn release_ends(plan: Plan) -> Elapsed { when_at_inlet(plan.river, plan.days.size - 1) }

// Returns the day's release that's passing a gauge, if there is one.
pub fn passing(plan: Plan, gauge: Size, when: Elapsed) -> read Passage? {
  plan.days.get(day_at(plan.river, gauge, when))
}

// Returns what a gauge would carry with no release.
pub fn existing_at(plan: Plan, gauge: Size, when: Elapsed) -> Flow {
  plan.outlook.flow_on(plan.river, day_at(plan.river, gauge, when))
}

// Returns the whole flow at a gauge, counting the existing flow.
pub fn flow_at(plan: Plan, gauge: Size, when: Elapsed) -> Int {
  existing_at(plan, gauge, when) + (passing(plan, gauge, when)?.flows[gauge] else 0)
}

// Returns how much of the release is in the wetland at the end of a date.
pub fn filled_by(plan: Plan, when: Elapsed) -> Int {
  claim never panics
  claim terminates

  eve = when_at_inlet(plan.river, -1)
  arrived = Int(min(max(when, eve), release_ends(plan)) - eve)
  plan.days[..arrived].sum(passage => passage.ledger.wetland)
}

// Returns all that's in the wetland at the end of a date, from the release and the river itself.
pub fn held_by(plan: Plan, when: Elapsed) -> Int {
  filled_by(plan, when)
    + plan.outlook.own_inflow_by(plan.river.inlet, day_at_inlet(plan.river, when))
}

pub fn mix(from: F64, to: F64, part: F64) -> F64 { from + (to - from) * part }

fn whole_part(count: F64) -> Int {
  count.floor().to_int() else panic("a moment is a small number")
}

// Measures the water that's passing a place, for a drawing that moves. Day 0's water gets there at
// the moment `lag`. It's exact on a whole day, and eases from one day to the next in between.
fn eased(moment: F64, lag: F64, measure: fn(Int) -> F64) -> F64 {
  day = whole_part(moment - lag)
  part = moment - lag - F64(day)
  mix(measure(day), measure(day + 1), part * part * (3.0 - 2.0 * part))
}

pub fn eased_at_inlet(plan: Plan, moment: F64, measure: fn(Int) -> F64) -> F64 {
  eased(moment, F64(when_at_inlet(plan.river, 0)), measure)
}

// Returns the moment when day 0's water reaches a point that's `part` of the way down a stretch.
fn lag_to(plan: Plan, stretch: Size, part: F64) -> F64 {
  F64(when_at(plan.river, stretch, 0)) + part * F64(plan.river.stretches[stretch].delay)
}

// Returns the released flow at such a point.
pub fn pulse_in(plan: Plan, stretch: Size, part: F64, moment: F64) -> F64 {
  eased(moment, lag_to(plan, stretch, part), day => {
    passage = plan.days.get(day) else return 0.0
    mix(F64(passage.flows[stretch]), F64(passage.flows[stretch + 1]), part)
  })
}

// Returns the flow that the pulse rides on there.
pub fn existing_in(plan: Plan, stretch: Size, part: F64, moment: F64) -> F64 {
  eased(moment, lag_to(plan, stretch, part), day => F64(plan.outlook.flow_on(plan.river, day)))
}

// Returns the part of its need that the wetland holds, from 0 to 1.
pub fn fullness(plan: Plan, moment: F64) -> F64 {
  when = Elapsed(whole_part(moment))
  filled = mix(F64(held_by(plan, when)), F64(held_by(plan, when + 1)), moment - F64(when))

  // The pool mustn't be seen to grow while the river is drawn below the inlet.
  shown = if is_filling(plan, moment) { filled } else { F64(held_by(plan, when)) }
  min(shown / F64(plan.need()), 1.0)
}

// Says whether water is running into the wetland, from the release or from the existing flow.
pub fn is_filling(plan: Plan, moment: F64) -> Bool {
  last = plan.river.stretches.size - 1
  flow = existing_in(plan, last, 1.0, moment) + pulse_in(plan, last, 1.0, moment)
  plan.river.inlet.intake(flow.to_int_clamped(0, 2 * max_flow)) > 0
}
