// Shows the working, one gauge at a time from the wetland up to the dam.
import ./elapsed { when_at }
import ./plan { Plan }
import ./spans { Span, filling_span, pulse_span }
import ./state
import ./timeline
import ./words { ml_a_day }

pub view Working(plan: Plan) {
  live river = plan.river
  live inlet = @river.stretches.size
  live peak = plan.largest_day()
  live inflows = plan.days.map(day => day.ledger.wetland)

  <section class="panel">
    <h2>"Working upstream"</h2>
    <p class="lede">
      "At each step toward the dam, the pulse has to be bigger and leave sooner. "
      if plan.outlook.has_forecast() {
        "These figures are for {words.largest_day(state.scenario, plan)}, the first with the largest release, and leave out its existing flow of {ml_a_day(@peak.existing)}."
      } else {
        "These figures are for its highest day, and leave out the existing flow."
      }
    </p>
    <ol class="steps">
      <li class="wetland">
        <Figure place="Into the wetland" flow={@peak.ledger.wetland}>
          "{words.ml(plan.total.wetland)} over {words.days(@inflows.count(inflow => inflow > 0))}"
        </Figure>
        <Pulse plan={plan} gauge={@inlet} flows={@inflows} span={filling_span(plan)}/>
      </li>
      for gauge in reverse 0..=@inlet {
        <li class="release">
          if gauge == @inlet {
            <AtInlet plan={plan}/>
          } else {
            <AboveStretch plan={plan} at={gauge}/>
          }
          <Pulse
            plan={plan}
            gauge={gauge}
            flows={plan.days.map(day => Int(day.flows[gauge]))}
            span={pulse_span(plan, gauge)}
          />
        </li>
      }
    </ol>
  </section>
}

view AtInlet(plan: Plan) {
  live water = plan.largest_day().ledger
  live lift = min(plan.river.inlet.lift(plan.largest_day().existing), @water.downstream)

  <Figure place="At the inlet" flow={@water.wetland + @water.downstream}>
    "+{@lift.with_commas()} to lift the river, +{(@water.downstream - @lift).with_commas()} that the inlet doesn't take"
  </Figure>
}

view AboveStretch(plan: Plan, at: Size) {
  stretch = plan.river.stretches[at]
  name = words.stretch_name(plan.river, at)
  peak = plan.largest_day()
  room = stretch.limit - peak.level_at(at)
  excess = plan.peak_at(at) - stretch.limit

  <Figure
    place={if at == 0 { "From the dam, into {name}" } else { "Into {name}" }}
    flow={peak.flows[at]}
  >
    "+{(peak.flows[at] - peak.flows[at + 1]).with_commas()} lost there, {words.days(stretch.delay)} sooner, "
    if room < 0 {
      <strong class="danger">"{(-room).with_commas()} over its limit"</strong>
    } else {
      "{room.with_commas()} under its limit"
      if plan.breaks_limit(at) {
        ", but " <strong class="danger">"{excess.with_commas()} over on another day"</strong>
      }
    }
  </Figure>
}

view Figure(place: Str, flow: Int, children: view()) {
  <div class="figure">
    <span class="where">{place}</span>
    <b>{ml_a_day(flow)}</b>
    <small>children()</small>
  </div>
}

// Every pulse is drawn on the same days and to the same scale.
view Pulse(plan: Plan, gauge: Size, flows: List<Int>, span: Span?) {
  start = Int(when_at(plan.river, gauge, 0))
  top = max(plan.largest_day().ledger.released, 1)

  <svg
    class="plot"
    viewBox="0 0 {Int(timeline.release_ends(plan)) + 1} {top}"
    preserveAspectRatio="none"
    aria-hidden="true"
  >
    for day, flow in flows key day { <rect x={start + day} width="0.96" height={flow}/> }
  </svg>
  <small class="when">{dates_of(span)}</small>
}

fn dates_of(span: Span?) -> Text {
  dates = span else return "No water"
  first = words.date(state.scenario.date_of(dates.first))
  last = words.date(state.scenario.date_of(dates.last))
  if dates.first == dates.last { first } else { "{first} to {last}" }
}
