// Lays the river out as if seen from the side, with the dam on the left. Height stands for flow.
import ./plan { Plan }
import ./timeline { eased, mix, pulse_in }

pub const width = 1000.0
pub const dam_x = 90.0
pub const inlet_x = 810.0
pub const inlet_width = 36.0
pub const bed_y = 360.0
const channel_height = 220.0

// `top` is the flow that fills the drawing's channel.
pub data Scale { top: Int, stretches: Size }

pub fn Scale.of(plan: Plan) -> Scale {
  needed = max(max(plan.peak_at(0), plan.river.inlet.threshold), 1)
  highest_limit = plan.river.stretches.map(stretch => stretch.limit).max() else 0

  // A limit that's far above the water is cut off, or it would flatten the pulse.
  Scale {
    top: min(max(highest_limit, needed * 5 / 4), needed * 4),
    stretches: plan.river.stretches.size,
  }
}

pub fn Scale.x(self, gauge: Int) -> F64 { mix(dam_x, inlet_x, F64(gauge) / F64(@stretches)) }

pub fn Scale.y(self, flow: Int) -> F64 { bed_y - @height(F64(min(flow, @top))) }

fn Scale.height(self, flow: F64) -> F64 { flow / F64(@top) * channel_height }

fn point(x: F64, y: F64) -> Text { "{x.to_fixed(1)},{y.to_fixed(1)}" }

// Returns the outline of the released water, which rides on the existing flow.
pub fn pulse_outline(plan: Plan, scale: Scale, moment: F64) -> Text {
  base = scale.y(plan.river.existing)
  var points: List<Text> = [point(dam_x, base)]
  for at, stretch in plan.river.stretches {
    steps = max(stretch.delay * 6, 36)
    for step in 0..=steps {
      part = F64(step) / F64(steps)
      height = scale.height(pulse_in(plan, at, part, moment))
      points.push(point(mix(scale.x(at), scale.x(at + 1), part), base - height))
    }
  }

  passing = eased(plan, moment - F64(plan.river.travel_days()), day => F64(day.ledger.downstream))
  for x in [inlet_x + inlet_width, width] { points.push(point(x, base - scale.height(passing))) }
  points.push(point(width, base))
  points.join(" ")
}

// Returns a line through the highest flow at each gauge.
pub fn peak_line(plan: Plan, scale: Scale) -> Text {
  List.filled_by(scale.stretches + 1, at => point(scale.x(at), scale.y(plan.peak_at(at)))).join(" ")
}

// Returns a line along the top of the far bank, whose height is each stretch's limit.
pub fn bank_line(plan: Plan, scale: Scale) -> Text {
  var points = List<Text>()
  for at, stretch in plan.river.stretches {
    // The bank slopes to the next limit at the very end of a stretch, where the flow is lowest.
    end = if at + 1 == scale.stretches { width } else { scale.x(at + 1) - 16.0 }
    points.push(point(scale.x(at), scale.y(stretch.limit)))
    points.push(point(end, scale.y(stretch.limit)))
  }

  points.join(" ")
}
