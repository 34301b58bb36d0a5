// The field for the start. A date field reports a change at every key, and passes through dates
// that nobody chose, so one that's typed takes effect only at Enter, or when the field is left.
import browser
import time { Date }
import ./fill_date { FillDate }
import ./state

const id = "start"
const out_of_range = Date.from_day_number(fill_date.earliest.day_number() - 1)

fn opens_calendar(press: KeyEvent) -> Bool {
  press.key is " " | "Enter" | "F4" or (press.alt and press.key == "ArrowDown")
}

fn field() -> HTMLInputElement {
  document.get_element_by_id(id)?.as<HTMLInputElement>() else panic("the field is always drawn")
}

pub view StartField() {
  // This is false if the next change would come from the calendar.
  var is_by_keys = false

  // This is the last valid date that the keys have made, though the field may have moved on.
  var typed: FillDate? = none

  fn enter(date: FillDate) {
    @typed = none
    state.change(it => it.first_inflow = date)
  }

  fn enter_if_valid() {
    if @typed is some(date) and field().value == "{date}" { enter(date) }
  }

  fn leave() {
    // The field keeps the page's focus while another window is in front, and the entry goes on.
    if document.active_element?.id == id { return }
    enter_if_valid()
    (@typed, @is_by_keys) = (none, false)

    // Stet puts back a date that's out of range, with a notice, but would leave one that's
    // incomplete or doesn't exist. Putting that back by hand gets a false notice of lost text.
    if field().value == "" { field().value = "{out_of_range}" }
  }

  // If the field had these handlers itself, each would set its text back to its value.
  <label
    on.keydown={
      @is_by_keys = not opens_calendar(event)
      if event.key == "Enter" { enter_if_valid() }
    }
    on.pointerdown={@is_by_keys = false}
    on.focusout={leave()}
  >
    "Start filling on"
    <input
      id={id}
      type="date"
      aria-label="Start filling on"
      value={state.scenario.first_inflow}
      on.change={if @is_by_keys { @typed = value } else { enter(value) }}
    />
  </label>
}
