// Explains why a short, high release can use less water than a long, gentle one.
import ./contrast { Contrast, contrast_for, daily_toll }
import ./lengths { LengthChart }
import ./plan { Plan }
import ./river { Flow }
import ./scenario { Choice }
import ./state
import ./words { ml }

pub view Lesson(plan: Plan) {
  live toll = daily_toll(plan.river, plan.largest_day().existing)
  live compared = if state.best is some(best) {
    contrast_for(plan.river, plan.outlook, plan.rest, best.days, plan.schedule.size)
  } else {
    none
  }

  <section class="panel">
    <h2>"Why a short, high release can use less water"</h2>
    <p class="lede toll">
      if plan.outlook.has_forecast() {
        <DatedToll plan={plan} toll={@toll}/>
      } else if @toll is some(toll) and toll > 0 {
        "Each day, the first " <strong>{ml(toll)}</strong>
        " from the dam puts nothing in the wetland. It's lost on the way, or slips past the inlet. That toll is paid again for every day that the dam is open."
      } else {
        "On this river even the smallest release gets into the wetland, so its length makes little difference"
        if plan.river.step > 1 { ", apart from rounding up to the step." } else { "." }
      }
    </p>
    if @compared is some(compared) { <Comparison compared={compared}/> }
    <h3>
      "The water it takes to deliver "
      if plan.rest < plan.need() { "the remaining " }
      {ml(plan.rest)}
    </h3>
    <LengthChart plan={plan}/>
  </section>
}

view DatedToll(plan: Plan, toll: Flow?) {
  "On {words.largest_day(state.scenario, plan)}, the first with the largest release, "
  match toll {
    none => "no release can get into the wetland."
    some(0) => "even the smallest release gets into the wetland."
    some(wasted) => {
      "the first " <strong>{ml(wasted)}</strong>
      " from the dam puts nothing in the wetland. It's lost on the way, or slips past the inlet."
    }
  }
  " Each day that the dam is open has its own toll, which falls as the river rises toward the inlet."
}

view Comparison(compared: Contrast) {
  // A longer release needn't be gentler once it outlasts a rise.
  live is_dated = compared.brisk.outlook.has_forecast()
  live days = compared.gentle.days.size
  live top =
    max(compared.brisk.peak_at(0), max(compared.gentle.peak_at(0), compared.thinned.peak_at(0)))

  <div class="cases">
    <Case
      title={if @is_dated { "The recommended release" } else { "Short and high" }}
      plan={compared.brisk}
      choice={:least_water}
      days={@days}
      top={@top}
    />
    <Case
      title={if @is_dated { "A longer release" } else { "Long and gentle" }}
      plan={compared.gentle}
      choice={:lasting(compared.gentle.schedule.size)}
      days={@days}
      top={@top}
    />
    <Case
      title="Same water, spread thin"
      plan={compared.thinned}
      choice={:by_hand(compared.thinned.schedule)}
      days={@days}
      top={@top}
    />
  </div>
  <small class="muted">
    "Each column is one day's release, on top of the dark existing flow. The dashed line is the inlet's threshold, and only the green part of the release goes into the wetland. The third case releases as much as the first, over as long as the second."
  </small>
}

action try_out(choice: Choice) {
  skip if running

  if await state.choose(choice) { Window.focus("overview") }
}

fn existing_steps(plan: Plan, days: Int) -> Text {
  steps = List.filled_by(days, day => {
    flow = plan.outlook.flow_on(plan.river, day)
    "{day},{flow} {day + 1},{flow}"
  })

  "0,0 {steps.join(" ")} {days},0"
}

// The drawing's units are days and megaliters, so its areas are volumes.
view Case(title: Str, plan: Plan, choice: Choice, days: Int, top: Int) {
  live threshold = plan.river.inlet.threshold

  <article class="case" aria-label={title}>
    <h3>{title}</h3>
    <small class="muted">
      {words.schedule(plan)}
      if plan.verdict == :over_limit { ", which breaks a flow limit" }
    </small>
    <svg class="plot" viewBox="0 0 {days} {top}" preserveAspectRatio="none" aria-hidden="true">
      <polygon class="existing" points={existing_steps(plan, days)}/>
      for at, day in plan.days key at {
        water = day.ledger
        passed = day.existing + water.downstream
        <rect class="downstream" x={at} width="0.92" y={day.existing} height={water.downstream}/>
        <rect class="wetland" x={at} width="0.92" y={passed} height={water.wetland}/>
        <rect class="lost" x={at} width="0.92" y={passed + water.wetland} height={water.lost}/>
      }
      <line x2={days} y1={@threshold} y2={@threshold}/>
    </svg>
    <dl>
      <div><dt>"Released"</dt><dd>{ml(plan.total.released)}</dd></div>
      <div>
        <dt>
          if plan.rest < plan.need() { "It delivers" } else { "Wetland gets" }
        </dt>
        <dd class.danger={plan.verdict != :workable}>{ml(plan.total.wetland)}</dd>
      </div>
    </dl>
    <button class="small" aria-label="Try it: {title}" on.click={try_out(choice)}>"Try it"</button>
  </article>
}
