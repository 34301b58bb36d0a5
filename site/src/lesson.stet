// Explains why a short, high release can use less water than a long, gentle one.
import ./contrast { Contrast, contrast_for, daily_toll }
import ./lengths { LengthChart }
import ./plan { Plan }
import ./scenario { Choice }
import ./state
import ./words { ml }

pub view Lesson(plan: Plan) {
  live toll = daily_toll(plan.river, plan.largest_day().existing)
  live compared = if state.best is some(best) {
    contrast_for(plan.river, plan.outlook, plan.rest, best.days, plan.schedule.size)
  } else {
    none
  }

  <section class="panel">
    <h2>"Why a short, high release can use less water"</h2>
    <p class="lede toll">
      if @toll is some(toll) and toll > 0 {
        "Each day, the first " <strong>{ml(toll)}</strong>
        " from the dam puts nothing in the wetland. It's lost on the way, or slips past the inlet. That toll is paid again for every day that the dam is open."
      } else {
        "On this river even the smallest release gets into the wetland, so its length makes little difference."
      }
    </p>
    if @compared is some(compared) { <Comparison compared={compared}/> }
    <h3>
      "The water it takes to deliver "
      if plan.rest < plan.need() { "the remaining " }
      {ml(plan.rest)}
    </h3>
    <LengthChart plan={plan}/>
  </section>
}

view Comparison(compared: Contrast) {
  live days = compared.gentle.days.size
  live top = compared.brisk.peak_at(0)

  <div class="cases">
    <Case
      title="Short and high"
      plan={compared.brisk}
      choice={:least_water}
      days={@days}
      top={@top}
    />
    <Case
      title="Long and gentle"
      plan={compared.gentle}
      choice={:lasting(compared.gentle.schedule.size)}
      days={@days}
      top={@top}
    />
    <Case
      title="Same water, spread thin"
      plan={compared.thinned}
      choice={:by_hand(compared.thinned.schedule)}
      days={@days}
      top={@top}
    />
  </div>
  <small class="muted">
    "Each column is one day's release, on top of the dark existing flow. The dashed line is the inlet's threshold, and only the green goes into the wetland. The third case releases as much as the first, over as long as the second."
  </small>
}

action try_out(choice: Choice) {
  skip if running

  if await state.choose(choice) { Window.focus("overview") }
}

// The drawing's units are days and megaliters, so its areas are volumes.
view Case(title: Str, plan: Plan, choice: Choice, days: Int, top: Int) {
  live existing = plan.river.existing
  live threshold = plan.river.inlet.threshold

  <article class="case" aria-label={title}>
    <h3>{title}</h3>
    <small class="muted">{words.schedule(plan)}</small>
    <svg class="plot" viewBox="0 0 {days} {top}" preserveAspectRatio="none" aria-hidden="true">
      <rect class="existing" width={days} height={@existing}/>
      for at, day in plan.days key at {
        water = day.ledger
        passed = @existing + water.downstream
        <rect class="downstream" x={at} width="0.92" y={@existing} height={water.downstream}/>
        <rect class="wetland" x={at} width="0.92" y={passed} height={water.wetland}/>
        <rect class="lost" x={at} width="0.92" y={passed + water.wetland} height={water.lost}/>
      }
      <line x2={days} y1={@threshold} y2={@threshold}/>
    </svg>
    <dl>
      <div><dt>"Released"</dt><dd>{ml(plan.total.released)}</dd></div>
      <div>
        <dt>"Wetland gets"</dt>
        <dd class.danger={plan.verdict != :workable}>{ml(plan.total.wetland)}</dd>
      </div>
    </dl>
    <button class="small" aria-label="Try it: {title}" on.click={try_out(choice)}>"Try it"</button>
  </article>
}
