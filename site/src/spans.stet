// The dates on which a plan's water starts and stops. These don't follow from a schedule's length,
// since a day may release nothing, or too little to reach the inlet or get over it.
import ./elapsed { AnyElapsed, Elapsed, when_at, when_at_inlet }
import ./outlook { Outlook }
import ./plan { Plan }
import ./river { River }
import ./timeline { existing_at, flow_at, passing, release_ends }

// Both dates are included.
pub data Span { first: Elapsed, last: Elapsed }

spec fn covers(span: Span?, when: Elapsed) -> Bool {
  span is some(dates) and dates.first <= when <= dates.last
}

spec fn is_raised(plan: Plan, gauge: Size, when: Elapsed) -> Bool {
  flow_at(plan, gauge, when) > existing_at(plan, gauge, when)
}

spec fn is_gaining(plan: Plan, when: Elapsed) -> Bool {
  passing(plan, plan.river.stretches.size, when) is some(passage) and passage.ledger.wetland > 0
}

spec fn is_giving(river: River, outlook: Outlook, when: Elapsed) -> Bool {
  outlook.own_inflow_on(river.inlet, Int(when) - river.travel_days()) > 0
}

// Returns the first and last dates on which the release raises the river at a gauge.
pub fn pulse_span(plan: Plan, gauge: Size) -> Span? {
  require gauge <= plan.river.stretches.size
  claim every when: AnyElapsed {
    if is_raised(plan, gauge, when) { covers(result, when) }
  }

  claim if result is some(span) {
    is_raised(plan, gauge, span.first) and is_raised(plan, gauge, span.last)
  }

  span_of(plan.days.map(day => Int(day.flows[gauge])), when_at(plan.river, gauge, 0))
}

// Returns the first and last dates on which any of the release enters the wetland.
pub fn filling_span(plan: Plan) -> Span? {
  claim every when: AnyElapsed {
    if is_gaining(plan, when) { covers(result, when) }
  }

  claim if result is some(span) { is_gaining(plan, span.first) and is_gaining(plan, span.last) }

  span_of(plan.days.map(day => day.ledger.wetland), when_at_inlet(plan.river, 0))
}

// Returns the first and last dates on which the inlet takes any of the forecast's flow by itself.
pub fn own_span(river: River, outlook: Outlook) -> Span? {
  claim every when: AnyElapsed {
    if is_giving(river, outlook, when) { covers(result, when) }
  }

  claim if result is some(span) {
    is_giving(river, outlook, span.first) and is_giving(river, outlook, span.last)
  }

  span_of(outlook.flows.map(flow => river.inlet.intake(flow)), when_at_inlet(river, outlook.first))
}

// Returns when the release has passed, and the river itself has given all that it will.
pub fn water_ends(plan: Plan) -> Elapsed {
  max(release_ends(plan), own_span(plan.river, plan.outlook)?.last else release_ends(plan))
}

// `flows` are for consecutive dates, beginning with `from`.
fn span_of(flows: [Int], from: Elapsed) -> Span? {
  first = try flows.find_where(flow => flow > 0)
  last = try flows.find_last_where(flow => flow > 0)
  Span { first: from + Elapsed(first), last: from + Elapsed(last) }
}

pub data KeyDates { opens: Elapsed, arrives: Elapsed, fills: Elapsed }

// Returns when the dam opens, when its water reaches the inlet, and when the last water enters the
// wetland, from the release or from the river itself.
pub fn key_dates(plan: Plan) -> KeyDates {
  require plan.verdict == :workable
  claim pulse_span(plan, 0)?.first == result.opens
  claim pulse_span(plan, plan.river.stretches.size)?.first == result.arrives
  claim filling_span(plan) is some(filling)
    and result.fills
      == max(filling.last, own_span(plan.river, plan.outlook)?.last else filling.last)

  (some(at_dam), some(at_inlet), some(filling)) = (
    pulse_span(plan, 0),
    pulse_span(plan, plan.river.stretches.size),
    filling_span(plan),
  ) else panic("a workable plan delivers some water")
  fills = max(filling.last, own_span(plan.river, plan.outlook)?.last else filling.last)
  KeyDates { opens: at_dam.first, arrives: at_inlet.first, fills }
}
