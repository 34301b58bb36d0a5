// The box that a forecast is pasted into. It takes effect when it's left.
import ./forecast { write_forecast }
import ./state
import ./words

pub const box_label = "Forecast at the inlet"

pub view ForecastBox() {
  <section class="forecast-box" aria-label="The forecast">
    <label>
      {box_label}
      <textarea
        aria-label={box_label}
        aria-describedby="forecast-help"
        aria-invalid={state.refused is not none}
        placeholder="2030-03-11, 800\n2030-03-12, 1400"
        spellcheck="false"
        value={state.refused?.text else write_forecast(state.scenario.forecast)}
        on.change={state.enter_forecast(value)}
      ></textarea>
    </label>
    if state.refused is some(refused) {
      <p class="bad-line danger" role="alert">
        "{words.bad_line(refused.line)} "
        if state.scenario.forecast is none {
          "The plan is still made with no forecast."
        } else {
          "The plan still uses the old forecast."
        }
      </p>
    }
    <small id="forecast-help" class="muted">
      "Paste up to 90 days, one to a line: a date, a tab or a comma, and the flow in ML/day with no release. Leave it empty for no forecast."
    </small>
  </section>
}
