// The answer at the top of the page, and where its water goes.
import icons { Icon }
import ./elapsed { Elapsed, when_at_inlet }
import ./lengths { LengthButtons }
import ./passage { Ledger }
import ./plan { Plan, max_days }
import ./sheet { is_late }
import ./spans { key_dates, own_span }
import ./standing { standing_of }
import ./state
import ./words { ml }

pub view Answer(plan: Plan) {
  <div id="answer" class="heading">
    <div class="answer" role="status">
      <Badges plan={plan}/>
      if plan.verdict == :workable { <Workable plan={plan}/> } else { <Unworkable plan={plan}/> }
      <FinerStep/>
    </div>
    <LengthButtons plan={plan}/>
  </div>
  <LateStart plan={plan}/>
}

pub view VerdictBadge(is_workable: Bool) {
  if is_workable {
    <span class="badge success"><Icon name={icons.check}/>"Workable"</span>
  } else {
    <span class="badge danger"><Icon name={icons.x}/>"Not workable"</span>
  }
}

view Badges(plan: Plan) {
  <p class="row">
    <VerdictBadge is_workable={plan.verdict == :workable}/>
    if state.choice is :by_hand(_) { <span class="badge">"Your own schedule"</span> }
    if plan.verdict == :workable and state.best is some(best) {
      standing = standing_of(plan, best)
      <span class={if standing is :more_by(_) { "badge warning" } else { "badge primary" }}>
        {words.badge(standing)}
      </span>
    }
  </p>
}

view Workable(plan: Plan) {
  live dates = key_dates(plan)

  <h2>"Release {words.schedule(plan)}"</h2>
  <p class="dates">
    "Open the dam on " <DateOf when={@dates.opens}/>
    if plan.outlook.has_forecast() {
      ", on top of each day's existing flow"
    } else {
      ", on top of the existing {words.ml_a_day(plan.river.existing)}"
    }
    ". The water reaches the inlet on "
    <DateOf when={@dates.arrives}/>
    ", and the wetland has {ml(plan.supplied())} by the end of "
    <DateOf when={@dates.fills}/> "."
  </p>
}

view DateOf(when: Elapsed) {
  <strong>{words.date_with_year(state.scenario.date_of(when))}</strong>
}

// With a forecast, another start may do better.
fn from_this_start() -> Str {
  if state.outlook.has_forecast() { " from this start" } else { "" }
}

view Unworkable(plan: Plan) {
  if state.best is none and state.choice is not :by_hand(_) {
    <h2>"No schedule of up to {max_days} days fits this river{from_this_start()}"</h2>
    <p>"This is what would happen at {words.schedule(plan)}."</p>
  } else {
    <h2>"{words.schedule(plan)} won't work"</h2>
  }
  for at, problem in words.problems(plan) key at { <p class="problem danger">{problem}</p> }
}

view FinerStep() {
  if state.with_step_of_one is some(released) {
    <p class="finer-step">
      "With a step of 1, the recommended schedule would release {ml(released)}."
    </p>
  }
}

pub view LateStart(plan: Plan) {
  if is_late(state.scenario, plan, state.today) {
    <p class="alert warning">
      "The dam would have had to open already. If it did, type in what it really released, because a new forecast or figure can change past days here. If it didn't, start filling on a later date."
    </p>
  }
}

pub view EndedForecast() {
  if state.scenario.forecast is some(forecast) and forecast.has_ended(state.today) {
    <p class="alert warning">
      "This forecast has ended. Its water still counts until you clear it."
    </p>
  }
}

pub view HighRiver() {
  live natural = state.river.natural_intake()

  if @natural > 0 and state.outlook.has_forecast() {
    <p class="alert">
      "Outside the forecast's dates, the existing flow is already over the inlet, and would supply "
      "{words.ml_a_day(@natural)} by itself. On those dates this page counts only released water, which comes on top of that."
    </p>
  } else if @natural > 0 {
    <p class="alert">
      "The river is already over the inlet, and would supply {ml(state.need)} by itself in "
      "{words.days(state.need.ceil_div(@natural))}. This page counts only released water, which comes on top of that."
    </p>
  }
}

// This stands in for the answer when there's no schedule to show.
pub view NoPlan() {
  if state.outlook.meets_on(state.river.inlet, state.need) is some(day) {
    <Unneeded when={when_at_inlet(state.river, day)}/>
  } else {
    <Unreachable/>
  }
}

view Unneeded(when: Elapsed) {
  <div class="answer" role="status">
    <h2>"No release is needed"</h2>
    <p class="dates">
      "The river itself supplies the {ml(state.need)} by the end of " <DateOf when={when}/> "."
    </p>
    if state.choice is :by_hand(_) {
      <p class="muted">"Your own schedule is kept, in case one is needed later."</p>
    }
  </div>
}

view Unreachable() {
  <div class="answer" role="status">
    <p><VerdictBadge is_workable={false}/></p>
    <h2>"No release can fill this wetland{from_this_start()}"</h2>
    <p class="problem danger">{words.why_unreachable(state.river)}</p>
    <FinerStep/>
  </div>
}

pub view Balance(total: Ledger) {
  <dl class="balance">
    <div><dt>"Released"</dt><dd>{ml(total.released)}</dd></div>
    <div class="lost"><dt class="key">"Lost on the way"</dt><dd>{ml(total.lost)}</dd></div>
    <div class="wetland"><dt class="key">"Into the wetland"</dt><dd>{ml(total.wetland)}</dd></div>
    <div class="downstream">
      <dt class="key">"Passes downstream"</dt><dd>{ml(total.downstream)}</dd>
    </div>
  </dl>
}

// This water was never released, so it's no part of the balance.
pub view OwnInflow() {
  <dl class="own-inflow">
    <dt>"From the river itself"</dt>
    <dd class="volume">{ml(state.outlook.own_inflow(state.river.inlet))}</dd>
    <dd>
      if own_span(state.river, state.outlook) is some(span) {
        if span.first == span.last { "on " } else { "from " <DateOf when={span.first}/> " to " }
        <DateOf when={span.last}/>
      } else {
        "on the forecast's dates"
      }
    </dd>
  </dl>
}
