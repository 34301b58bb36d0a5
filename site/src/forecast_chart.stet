// A chart of the river at the inlet by date, with the arriving release on top of the forecast.
import ./lengths { Gridlines, percent_of }
import ./outlook { Outlook }
import ./plan { Plan }
import ./river { Flow, River }
import ./state
import ./words { ml_a_day }

const most_ticks = 5

// One day's water, as it reaches the inlet.
data Bar { key day: Int, existing: Flow, arriving: Flow, is_forecast: Bool }

fn meets(outlook: Outlook, plan: Plan) -> Bool {
  outlook.first < plan.days.size and outlook.first + outlook.flows.size > 0
}

// The chart takes in the whole of a schedule that meets the forecast. Any other may be years away.
fn bars_for(river: River, outlook: Outlook, shown: Plan?) -> List<Bar> {
  var first: Int = outlook.first, end: Int = outlook.first + outlook.flows.size
  if shown is some(plan) and meets(outlook, plan) {
    (first, end) = (min(first, 0), max(end, plan.days.size))
  }

  List.filled_by(end - first, at => {
    day = first + at
    Bar {
      day,
      existing: outlook.flow_on(river, day),
      arriving: shown?.days.get(day)?.flows[river.stretches.size] else 0,
      is_forecast: 0 <= day - outlook.first < outlook.flows.size,
    }
  })
}

pub view ForecastChart() {
  live bars = bars_for(state.river, state.outlook, state.plan)
  live threshold = state.river.inlet.threshold
  live highest = @bars.map(bar => Int(bar.existing) + bar.arriving).max() else 0
  live top = max(@highest, @threshold) * 21 / 20 + 1

  <section class="forecast-chart">
    <h3>"The river at the inlet, by date"</h3>
    <ul class="legend">
      <li class="key existing">"Forecast"</li>
      if @bars.any(bar => not bar.is_forecast) {
        <li class="key unforecast">"Existing flow, with no forecast"</li>
      }
      if state.plan is not none { <li class="key release">"Release arriving"</li> }
    </ul>
    <div class="chart">
      <Gridlines top={@top}/>
      for at, bar in @bars {
        <DateColumn bar={bar} top={@top} is_dated={at % @bars.size.ceil_div(most_ticks) == 0}/>
      }
      <div class="threshold" style.bottom="{percent_of(@threshold, @top)}%">
        <span>"Threshold {@threshold.with_commas()}"</span>
      </div>
    </div>
    if state.plan is some(plan) and not meets(state.outlook, plan) {
      <small class="muted">"None of the release arrives on these dates."</small>
    }
  </section>
}

view DateColumn(bar: Bar, top: Int, is_dated: Bool) {
  date = state.scenario.arrives_on(bar.day)
  kind = if bar.is_forecast { "forecast" } else { "existing" }
  release = if bar.arriving > 0 { ", plus {ml_a_day(bar.arriving)} of the release" } else { "" }
  label = "{words.date(date)}: {ml_a_day(bar.existing)} {kind}{release}"

  <div class="day" role="img" aria-label={label} data-tip={label}>
    <span class="part release" style.height="{percent_of(bar.arriving, top)}%"></span>
    <span
      class="part"
      class.existing={bar.is_forecast}
      class.unforecast={not bar.is_forecast}
      style.height="{percent_of(bar.existing, top)}%"
    ></span>
    if is_dated { <span class="tick">{words.day_and_month(date)}</span> }
  </div>
}
