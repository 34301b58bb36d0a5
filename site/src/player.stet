// The scene, with controls to play the release or step through its days.
import icons { Icon }
import ./elapsed { Elapsed, when_at_inlet }
import ./plan { Plan }
import ./scene { Scene }
import ./spans { pulse_span, water_ends }
import ./state
import ./timeline
import ./words { ml, ml_a_day }

// The timeline starts the day before the release, and ends the day after the last water has come.
const beginning: Elapsed = -1
const slowest_days_a_second = 2.0
const longest_seconds = 12.0

pub view Player(plan: Plan) {
  // Until it's moved, the picture rests on the day that the water reaches the inlet.
  var moved_to: F64? = none
  var is_playing = false

  live end = water_ends(plan) + 1
  live arrival =
    pulse_span(plan, plan.river.stretches.size)?.first else when_at_inlet(plan.river, 0)
  live moment = min(@moved_to else F64(@arrival), F64(@end))
  live when = Elapsed(@moment.round().to_int_clamped(Int(beginning), Int(@end)))

  // The river's own water may come long after the release, which mustn't be hurried for that.
  live passed = F64(timeline.release_ends(plan) + 1)
  live days_a_second = max(
    slowest_days_a_second,
    (if @moment < @passed { @passed } else { F64(@end) }) / longest_seconds,
  )

  fn toggle() {
    is_at_rest = @moved_to is none or @moment >= F64(@end)
    if is_at_rest { @moved_to = F64(beginning) }
    @is_playing = not @is_playing
  }

  fn move_to(chosen: Elapsed) {
    @is_playing = false
    @moved_to = F64(chosen)
  }

  task advance {
    run while @is_playing

    var last_frame = await Window.next_frame()
    while @moment < F64(@end) {
      now = await Window.next_frame()
      seconds = min(now - last_frame, 100.0) / 1000.0
      last_frame = now
      @moved_to = min(@moment + seconds * @days_a_second, F64(@end))
    }

    @is_playing = false
  }

  <Scene plan={plan} moment={@moment}/>
  <div class="player">
    <button class="primary" on.click={toggle()}>
      if @is_playing {
        <Icon name={icons.pause}/>"Pause"
      } else {
        <Icon name={icons.play}/>"Play the release"
      }
    </button>
    <input
      type="range"
      aria-label="Day shown"
      aria-valuetext={words.date(state.scenario.date_of(@when))}
      min={Int(beginning)}
      max={Int(@end)}
      value={Int(@when)}
      on.input={move_to(Elapsed(value))}
    />
    <Readout plan={plan} when={@when}/>
  </div>
}

view Readout(plan: Plan, when: Elapsed) {
  <dl class="readout">
    <div>
      <dt>
        if when < 0 { "Before" } else { "Day {Int(when) + 1}" }
      </dt>
      <dd>{words.date(state.scenario.date_of(when))}</dd>
    </div>
    <div><dt>"River at the dam"</dt><dd>{ml_a_day(timeline.flow_at(plan, 0, when))}</dd></div>
    <div>
      <dt>"River at the inlet"</dt>
      <dd>{ml_a_day(timeline.flow_at(plan, plan.river.stretches.size, when))}</dd>
    </div>
    <div>
      <dt>
        if plan.outlook.has_forecast() { "In the wetland" } else { "Delivered so far" }
      </dt>
      <dd>{ml(timeline.held_by(plan, when))}</dd>
    </div>
  </dl>
}
