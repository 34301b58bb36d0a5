// The days on which a plan's water starts and stops. These don't follow from a schedule's length,
// since a day may release nothing, or too little to reach the inlet or get over it.
import ./outlook { Outlook }
import ./plan { Plan }
import ./river { River }
import ./timeline { existing_at, flow_at, last_day, passing }

// Both days are included, and count as the timeline's do.
pub data Span { first: Int, last: Int }

spec fn covers(span: Span?, day: Int) -> Bool {
  span is some(days) and days.first <= day <= days.last
}

spec fn is_raised(plan: Plan, gauge: Size, day: Int) -> Bool {
  flow_at(plan, gauge, day) > existing_at(plan, gauge, day)
}

spec fn is_gaining(plan: Plan, day: Int) -> Bool {
  passing(plan, plan.river.stretches.size, day) is some(passage) and passage.ledger.wetland > 0
}

spec fn is_giving(river: River, outlook: Outlook, day: Int) -> Bool {
  outlook.own_inflow_on(river.inlet, day - river.travel_days()) > 0
}

// Returns the first and last days on which the release raises the river at a gauge.
pub fn pulse_span(plan: Plan, gauge: Size) -> Span? {
  require gauge <= plan.river.stretches.size
  claim every day: i32 {
    if is_raised(plan, gauge, day) { covers(result, day) }
  }

  claim if result is some(span) {
    is_raised(plan, gauge, span.first) and is_raised(plan, gauge, span.last)
  }

  span_of(plan.days.map(day => Int(day.flows[gauge])), plan.river.days_through(gauge))
}

// Returns the first and last days on which any of the release enters the wetland.
pub fn filling_span(plan: Plan) -> Span? {
  claim every day: i32 {
    if is_gaining(plan, day) { covers(result, day) }
  }

  claim if result is some(span) { is_gaining(plan, span.first) and is_gaining(plan, span.last) }

  span_of(plan.days.map(day => day.ledger.wetland), plan.river.travel_days())
}

// Returns the first and last days on which the inlet takes any of the forecast's flow by itself.
pub fn own_span(river: River, outlook: Outlook) -> Span? {
  claim every day: i32 {
    if is_giving(river, outlook, day) { covers(result, day) }
  }

  claim if result is some(span) {
    is_giving(river, outlook, span.first) and is_giving(river, outlook, span.last)
  }

  span_of(outlook.flows.map(flow => river.inlet.intake(flow)), river.travel_days() + outlook.first)
}

// Returns the day by which the release has passed, and the river itself has given all that it will.
pub fn final_day(plan: Plan) -> Int {
  max(last_day(plan), own_span(plan.river, plan.outlook)?.last else last_day(plan))
}

fn span_of(flows: [Int], delay: Int) -> Span? {
  first = try flows.find_where(flow => flow > 0)
  last = try flows.find_last_where(flow => flow > 0)
  Span { first: delay + first, last: delay + last }
}

pub data KeyDays { opens: Int, arrives: Int, fills: Int }

// Returns when the dam opens, when its water reaches the inlet, and when the last water enters the
// wetland, from the release or from the river itself.
pub fn key_days(plan: Plan) -> KeyDays {
  require plan.verdict == :workable
  claim pulse_span(plan, 0)?.first == result.opens
  claim pulse_span(plan, plan.river.stretches.size)?.first == result.arrives
  claim filling_span(plan) is some(filling)
    and result.fills
      == max(filling.last, own_span(plan.river, plan.outlook)?.last else filling.last)

  (some(at_dam), some(at_inlet), some(filling)) = (
    pulse_span(plan, 0),
    pulse_span(plan, plan.river.stretches.size),
    filling_span(plan),
  ) else panic("a workable plan delivers some water")
  fills = max(filling.last, own_span(plan.river, plan.outlook)?.last else filling.last)
  KeyDays { opens: at_dam.first, arrives: at_inlet.first, fills }
}
