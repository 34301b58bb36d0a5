// The picture of the pulse on its way from the dam to the wetland.
import ./plan { Plan }
import ./profile { Scale, bed_y, dam_x, inlet_width, inlet_x, width }
import ./scenery { Country, Dam, Wetland }
import ./timeline
import ./words

const wetland_x = inlet_x + inlet_width / 2.0
const wetland_y = 118.0

// `moment` counts as an Elapsed does, but may fall between two dates.
pub view Scene(plan: Plan, moment: F64) {
  live scale = Scale.of(plan)

  <figure>
    <svg
      class="scene"
      viewBox="0 0 {width} {bed_y}"
      role="img"
      aria-label="The river from the side, with the release on its way from the dam to the wetland"
    >
      <Country/>
      <Wetland x={wetland_x} y={wetland_y} fullness={timeline.fullness(plan, moment)}/>
      <Bank plan={plan} scale={@scale}/>
      <Inlet
        sill_y={@scale.y(plan.river.inlet.threshold)}
        is_flowing={timeline.is_filling(plan, moment)}
        moment={moment}
      />
      <polygon class="flow-existing" points={profile.existing_outline(plan, @scale, moment)}/>
      <polygon class="pulse" points={profile.pulse_outline(plan, @scale, moment)}/>
      <Dam/>
      <Levels plan={plan} scale={@scale}/>
    </svg>
    <Places plan={plan}/>
    <figcaption>
      "Height is the river's whole flow, in ML/day. The bank is its limit, and the dots are its peaks"
      if plan.outlook.has_forecast() { " during the release." } else { "." }
    </figcaption>
  </figure>
}

view Bank(plan: Plan, scale: Scale) {
  live line = profile.bank_line(plan, scale)

  <polygon class="bank" points="{dam_x},{bed_y} {@line} {width},{bed_y}"/>
  <polygon
    class="high-water"
    points="{dam_x},{bed_y} {profile.peak_line(plan, scale)} {inlet_x},{bed_y}"
  />
  <polyline class="bank-top" points={@line}/>
}

view Inlet(sill_y: F64, is_flowing: Bool, moment: F64) {
  live course = "M{wetland_x} {sill_y}C{wetland_x} {sill_y - 30.0} {wetland_x - 22.0} {wetland_y + 50.0} {wetland_x} {wetland_y + 4.0}"

  <g class="inlet" class.flowing={is_flowing}>
    <path class="creek" d={@course}/>
    <path class="ripples" d={@course} stroke-dashoffset={moment * -16.0}/>
    <rect class="sill" x={inlet_x} y={sill_y} width={inlet_width} height={bed_y - sill_y}/>
  </g>
}

// The threshold, any limit that's broken, and the peak at each gauge.
view Levels(plan: Plan, scale: Scale) {
  live sill_y = scale.y(plan.river.inlet.threshold)

  <line class="threshold" x1={inlet_x - 30.0} x2={width} y1={@sill_y} y2={@sill_y}/>
  <text class="threshold-label" x={width - 8.0} y={min(@sill_y + 17.0, bed_y - 6.0)}>
    "Threshold {plan.river.inlet.threshold.with_commas()}"
  </text>
  for at, stretch in plan.river.stretches key at {
    if plan.breaks_limit(at) {
      y = scale.y(stretch.limit)
      <line class="breach" x1={scale.x(at)} x2={scale.x(at + 1)} y1={y} y2={y}/>
    }
  }
  <polyline class="peaks" points={profile.peak_line(plan, scale)}/>
  for gauge in 0..=scale.stretches {
    peak = plan.peak_at(gauge)
    <circle class="peak" cx={scale.x(gauge)} cy={scale.y(peak)} r="3.5"/>
    <text class="peak-label" x={scale.x(gauge) + 5.0} y={scale.y(peak) - 9.0}>
      {peak.with_commas()}
    </text>
  }
}

view Places(plan: Plan) {
  <div class="places" class.crowded={plan.river.stretches.size > 7}>
    <div class="dam"><b>"Dam"</b></div>
    for at, stretch in plan.river.stretches key at {
      is_over = plan.breaks_limit(at)
      <div class="place" class.broken={is_over}>
        <b>{words.stretch_name(plan.river, at)}</b>
        <span>"{if is_over { "over" } else { "limit" }} {stretch.limit.with_commas()}"</span>
      </div>
    }
    <div class="beyond">
      <b>"Inlet"</b><span>"takes {words.percent(plan.river.inlet.share)}"</span>
    </div>
  </div>
}
