// Where a plan's water is on each day. Days count from 0, which is the first day of the release.
import ./passage { Passage }
import ./plan { Plan }
import ./river { Flow, max_flow }

// Returns the day on which the last of the release passes the inlet.
pub fn last_day(plan: Plan) -> Int { plan.river.travel_days() + plan.days.size - 1 }

// Returns the day's release that's passing a gauge on `day`, if there is one.
pub fn passing(plan: Plan, gauge: Size, day: Int) -> read Passage? {
  plan.days.get(day - plan.river.days_through(gauge))
}

// Returns what a gauge would carry on `day` with no release.
pub fn existing_at(plan: Plan, gauge: Size, day: Int) -> Flow {
  plan.outlook.flow_on(plan.river, day - plan.river.days_through(gauge))
}

// Returns the whole flow at a gauge, counting the existing flow.
pub fn flow_at(plan: Plan, gauge: Size, day: Int) -> Int {
  existing_at(plan, gauge, day) + (passing(plan, gauge, day)?.flows[gauge] else 0)
}

// Returns how much of the release is in the wetland at the end of `day`.
pub fn filled_by(plan: Plan, day: Int) -> Int {
  claim never panics
  claim terminates

  eve = plan.river.travel_days() - 1
  arrived = day.clamp(eve, last_day(plan)) - eve
  plan.days[..arrived].sum(passage => passage.ledger.wetland)
}

// Returns all that's in the wetland at the end of `day`, from the release and the river itself.
pub fn held_by(plan: Plan, day: Int) -> Int {
  filled_by(plan, day)
    + plan.outlook.own_inflow_by(plan.river.inlet, day - plan.river.travel_days())
}

pub fn mix(from: F64, to: F64, part: F64) -> F64 { from + (to - from) * part }

fn day_before(moment: F64) -> Int {
  moment.floor().to_int() else panic("a moment is a small number")
}

// Measures the water that left the dam at `moment`, for a drawing that moves. It's exact on a whole
// day, and eases from one day to the next in between.
pub fn eased(moment: F64, measure: fn(Int) -> F64) -> F64 {
  day = day_before(moment)
  part = moment - F64(day)
  mix(measure(day), measure(day + 1), part * part * (3.0 - 2.0 * part))
}

// Returns how long water takes to reach a point that's `part` of the way down a stretch.
fn lag_to(plan: Plan, stretch: Size, part: F64) -> F64 {
  F64(plan.river.days_through(stretch)) + part * F64(plan.river.stretches[stretch].delay)
}

// Returns the released flow at such a point.
pub fn pulse_in(plan: Plan, stretch: Size, part: F64, moment: F64) -> F64 {
  eased(moment - lag_to(plan, stretch, part), day => {
    passage = plan.days.get(day) else return 0.0
    mix(F64(passage.flows[stretch]), F64(passage.flows[stretch + 1]), part)
  })
}

// Returns the flow that the pulse rides on there.
pub fn existing_in(plan: Plan, stretch: Size, part: F64, moment: F64) -> F64 {
  eased(moment - lag_to(plan, stretch, part), day => F64(plan.outlook.flow_on(plan.river, day)))
}

// Returns the part of its need that the wetland holds, from 0 to 1.
pub fn fullness(plan: Plan, moment: F64) -> F64 {
  day = day_before(moment)
  filled = mix(F64(held_by(plan, day)), F64(held_by(plan, day + 1)), moment - F64(day))

  // The pool mustn't be seen to grow while the river is drawn below the inlet.
  shown = if is_filling(plan, moment) { filled } else { F64(held_by(plan, day)) }
  min(shown / F64(plan.need()), 1.0)
}

// Says whether water is running into the wetland, from the release or from the existing flow.
pub fn is_filling(plan: Plan, moment: F64) -> Bool {
  last = plan.river.stretches.size - 1
  flow = existing_in(plan, last, 1.0, moment) + pulse_in(plan, last, 1.0, moment)
  plan.river.inlet.intake(flow.to_int_clamped(0, 2 * max_flow)) > 0
}
