// Where a plan's water is on each day. Days count from 0, which is the first day of the release.
import ./passage { Passage }
import ./plan { Plan }

// Returns the day on which the last of the release passes the inlet.
pub fn last_day(plan: Plan) -> Int { plan.river.travel_days() + plan.days.size - 1 }

// Returns the day's release that's passing a gauge on `day`, if there is one.
pub fn passing(plan: Plan, gauge: Size, day: Int) -> read Passage? {
  plan.days.get(day - plan.river.days_through(gauge))
}

// Returns the whole flow at a gauge, counting the existing flow.
pub fn flow_at(plan: Plan, gauge: Size, day: Int) -> Int {
  plan.river.existing + (passing(plan, gauge, day)?.flows[gauge] else 0)
}

// Returns how much of the release is in the wetland at the end of `day`.
pub fn filled_by(plan: Plan, day: Int) -> Int {
  arrived = (day + 1 - plan.river.travel_days()).clamp(0, plan.days.size)
  plan.days[..arrived].sum(passage => passage.ledger.wetland)
}

pub fn mix(from: F64, to: F64, part: F64) -> F64 { from + (to - from) * part }

// Measures the water that left the dam at `moment`, for a drawing that moves. It's exact on a whole
// day, and eases from one day to the next in between.
pub fn eased(plan: Plan, moment: F64, measure: fn(Passage) -> F64) -> F64 {
  day = moment.floor().to_int() else panic("a moment is a small number")
  before = if plan.days.get(day) is some(passage) { measure(passage) } else { 0.0 }
  after = if plan.days.get(day + 1) is some(passage) { measure(passage) } else { 0.0 }
  part = moment - F64(day)
  mix(before, after, part * part * (3.0 - 2.0 * part))
}

// Returns the released flow at a point that's `part` of the way down a stretch.
pub fn pulse_in(plan: Plan, stretch: Size, part: F64, moment: F64) -> F64 {
  lag = F64(plan.river.days_through(stretch)) + part * F64(plan.river.stretches[stretch].delay)
  eased(plan, moment - lag, day => mix(F64(day.flows[stretch]), F64(day.flows[stretch + 1]), part))
}
