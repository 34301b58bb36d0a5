// The box that a forecast is pasted into. It takes effect when it's left.
import icons { Icon }
import ./forecast { write_forecast }
import ./state
import ./words

pub const box_label = "Forecast at the inlet"
const longest_quote = 30

// The box has no line numbers, and may hold 90 lines.
fn quoted(refused: state.Refused) -> Text {
  line = refused.text.lines()[refused.line.number - 1].trim()
  if line.size > longest_quote { "{line.first_bytes(longest_quote)}…" } else { line }
}

action show_best_start() {
  skip if running

  if not await state.find_best_start() { return }
  Window.focus("overview")

  // The overview may be taller than the window, and the focus alone wouldn't show its top.
  Window.scroll_into_view("answer")
}

pub view ForecastBox() {
  // A press of the button leaves the box, so it mustn't be disabled for want of what's still there.
  var has_unread_text = false

  <section class="forecast-box" aria-label="The forecast">
    <h3>"The forecast"</h3>
    <small id="forecast-help" class="muted">
      "Paste up to 90 days, one to a line: a date, a tab or a comma, and the flow in ML/day with no release. Leave it empty for no forecast."
    </small>
    // If the box had these handlers itself, each would set its text back to its value.
    <label on.input={@has_unread_text = true} on.focusout={@has_unread_text = false}>
      {box_label}
      <textarea
        aria-label={box_label}
        aria-describedby="forecast-help"
        aria-invalid={state.refused is not none}
        placeholder="2030-03-11, 800\n2030-03-12, 1400"
        spellcheck="false"
        value={state.refused?.text else write_forecast(state.scenario.forecast)}
        on.change={state.enter_forecast(value)}
      ></textarea>
    </label>
    <button disabled={not (state.can_find_start or @has_unread_text)} on.click={show_best_start()}>
      <Icon name={icons.calendar_search}/>"Find the best start"
    </button>
    // These come after the button, or they'd move it in the middle of a press.
    if state.refused is some(refused) {
      <p class="bad-line danger" role="alert">
        "{words.bad_line(refused.line)} It reads “{quoted(refused)}”. "
        if state.scenario.forecast is none {
          "The plan is still made with no forecast."
        } else {
          "The plan still uses the old forecast."
        }
      </p>
    }
    if state.has_no_start {
      <p class="no-start danger" role="alert">
        "No start is workable, so nothing was changed. Your own start and each forecast date were tried, except any whose first day would leave before today."
      </p>
    }
  </section>
}
