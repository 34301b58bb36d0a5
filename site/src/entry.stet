// Whether a press has cut off an entry that isn't valid. A field's text is judged only when the
// entry ends, and is put back as the focus leaves, so by the time of a click there's no sign of it.
// Only the forecast's box keeps text that it refused.
import browser
import ./forecast_box { box_label }
import ./state

var invalid_field: Text? = none

// Call this as the focus leaves anything. Call it again as a press begins, so that a field that was
// put back earlier doesn't count.
pub fn check_fields() {
  @invalid_field = Window.find("input:invalid", "aria-label").first()?.0
}

// Ends any entry that's still being typed, and returns the name of a field that was refused.
pub fn finish() -> Text? {
  if @invalid_field is none { check_fields() }

  // A click doesn't always move the focus.
  if @invalid_field is none and focused_field() is some(field) {
    field.blur()
    await next_draw()
  }

  if @invalid_field is none and state.refused is not none { return box_label }
  @invalid_field.take()
}

fn focused_field() -> HTMLElement? {
  focused = try document.active_element
  if focused.matches("input, textarea") { focused.as<HTMLElement>() } else { none }
}
