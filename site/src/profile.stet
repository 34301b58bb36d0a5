// Lays the river out as if seen from the side, with the dam on the left. Height stands for flow.
import ./elapsed { day_at, day_at_inlet }
import ./plan { Plan }
import ./spans { water_ends }
import ./timeline { eased_at_inlet, existing_in, mix, pulse_in }

pub const width = 1000.0
pub const dam_x = 90.0
pub const inlet_x = 810.0
pub const inlet_width = 36.0
pub const bed_y = 360.0
const channel_height = 220.0

// `top` is the flow that fills the drawing's channel.
pub data Scale { top: Int, stretches: Size }

pub fn Scale.of(plan: Plan) -> Scale {
  needed = max(max(plan.peak_at(0), highest_existing(plan)), max(plan.river.inlet.threshold, 1))
  highest_limit = plan.river.stretches.map(stretch => stretch.limit).max() else 0

  // A limit that's far above the water is cut off, or it would flatten the pulse.
  Scale {
    top: min(max(highest_limit, needed * 5 / 4), needed * 4),
    stretches: plan.river.stretches.size,
  }
}

// The picture also shows the water that's ahead of the release, and behind it. It runs from the
// date before the release to the one after the last water has come.
fn highest_existing(plan: Plan) -> Int {
  (first, last) = (day_at_inlet(plan.river, -1), day_at(plan.river, 0, water_ends(plan) + 1))
  var highest: Int = plan.river.existing
  for at, flow in plan.outlook.flows {
    if first <= plan.outlook.first + at <= last { highest = max(highest, flow) }
  }

  highest
}

pub fn Scale.x(self, gauge: Int) -> F64 { mix(dam_x, inlet_x, F64(gauge) / F64(@stretches)) }

pub fn Scale.y(self, flow: Int) -> F64 { bed_y - @height(F64(min(flow, @top))) }

fn Scale.height(self, flow: F64) -> F64 { flow / F64(@top) * channel_height }

fn point(x: F64, y: F64) -> Text { "{x.to_fixed(1)},{y.to_fixed(1)}" }

// Traces a flow from the dam to the edge of the picture. `beyond` is what's left past the inlet.
fn surface(plan: Plan, scale: Scale, beyond: F64, flow_in: fn(Size, F64) -> F64) -> List<Text> {
  var points = List<Text>()
  for at, stretch in plan.river.stretches {
    steps = max(stretch.delay * 6, 36)
    for step in 0..=steps {
      part = F64(step) / F64(steps)
      y = bed_y - scale.height(flow_in(at, part))
      points.push(point(mix(scale.x(at), scale.x(at + 1), part), y))
    }
  }

  for x in [inlet_x + inlet_width, width] { points.push(point(x, bed_y - scale.height(beyond))) }
  points
}

// Returns what's left of a day's existing flow once it has passed the inlet.
fn existing_beyond(plan: Plan, day: Int) -> Int {
  plan.outlook.flow_on(plan.river, day) - plan.outlook.own_inflow_on(plan.river.inlet, day)
}

fn existing_surface(plan: Plan, scale: Scale, moment: F64) -> List<Text> {
  if not plan.outlook.has_forecast() {
    return [dam_x, width].map(x => point(x, scale.y(plan.river.existing)))
  }

  beyond = eased_at_inlet(plan, moment, day => F64(existing_beyond(plan, day)))
  surface(plan, scale, beyond, (at, part) => existing_in(plan, at, part, moment))
}

pub fn existing_outline(plan: Plan, scale: Scale, moment: F64) -> Text {
  "{point(dam_x, bed_y)} {existing_surface(plan, scale, moment).join(" ")} {point(width, bed_y)}"
}

// Returns the outline of the released water, which rides on the existing flow.
pub fn pulse_outline(plan: Plan, scale: Scale, moment: F64) -> Text {
  beyond = eased_at_inlet(plan, moment, day => {
    F64(existing_beyond(plan, day) + (plan.days.get(day)?.ledger.downstream else 0))
  })

  top = surface(plan, scale, beyond, (at, part) => {
    existing_in(plan, at, part, moment) + pulse_in(plan, at, part, moment)
  })

  base = existing_surface(plan, scale, moment)
  "{base[0]} {top.join(" ")} {base[1..].reversed().join(" ")}"
}

// Returns a line through the highest flow at each gauge.
pub fn peak_line(plan: Plan, scale: Scale) -> Text {
  List.filled_by(scale.stretches + 1, at => point(scale.x(at), scale.y(plan.peak_at(at)))).join(" ")
}

// Returns a line along the top of the far bank, whose height is each stretch's limit.
pub fn bank_line(plan: Plan, scale: Scale) -> Text {
  var points = List<Text>()
  for at, stretch in plan.river.stretches {
    // The bank slopes to the next limit at the very end of a stretch, where the flow is lowest.
    end = if at + 1 == scale.stretches { width } else { scale.x(at + 1) - 16.0 }
    points.push(point(scale.x(at), scale.y(stretch.limit)))
    points.push(point(end, scale.y(stretch.limit)))
  }

  points.join(" ")
}
