// What happens when a press ends an entry that's still being typed. The browser sends these events
// in turn, and the parts of this file follow them.
//
// 1. The pointer goes down. The new answer may be about to move the button, so `hold_presses` has
//    the button keep hold of that spot.
// 2. The focus leaves the field. The field takes a valid entry, and the page is redrawn. It puts
//    back text that isn't valid, which leaves no sign of it, so `note_invalid_field` looks first.
// 3. The click comes. That's all for most buttons. A `CheckedButton`, which Download CSV is, must
//    not act on an old figure, so its handler begins with `end_entry`, which may stop the press.
//
// The start's field and the forecast's box take their own entries as they're left, in step 2.
import browser
import ./state

// A field is put back once it has refused some text, but the forecast's box keeps that text.
pub type Refusal = field(label: Text) | forecast

// This is true from the first change to a field until Enter, or until another takes the focus.
var is_mid_entry = false

// This is the label of the field that wasn't valid when `note_invalid_field` last looked.
var invalid_field: Text? = none

// This is what stopped the last press of a CheckedButton.
pub var stopped_by: Refusal? = none

// The page's fields and buttons go inside this.
pub view WatchedMain(children: view(), ...main) {
  <main ... on.mount={hold_presses()} on.focusout={note_invalid_field()}>children()</main>
}

// A rule in style.css draws the unseen part of a button that stays where it was pressed.
fn hold_presses() {
  document.on_input(_ => @is_mid_entry = true)
  document.on_keydown(event => if event.key == "Enter" { @is_mid_entry = false })
  document.on_focusout(event => if event.related_target is not none { @is_mid_entry = false })
  document.on_pointerdown(event => {
    button = event.target?.as<Element>()?.closest("button")?.as<HTMLElement>() else return
    _ = button.toggle_attribute("data-held", @is_mid_entry)
    if not @is_mid_entry { return }
    button.style.set_property("--press-x", "{event.client_x}px")
    button.style.set_property("--press-y", "{event.client_y}px")
  })
}

fn note_invalid_field() {
  @invalid_field = Window.find("input:invalid", "aria-label").first()?.0
}

// This looks at the fields afresh as a press begins, so that one that was put back earlier doesn't
// count. If the first half of a double click was stopped, the second is ignored, or it would find
// the field put back. Otherwise each half is a press.
pub view CheckedButton(children: view(), on.press, ...button) {
  <button
    ...
    on.mousedown={if event.click_count == 1 { note_invalid_field() }}
    on.keydown={note_invalid_field()}
    on.click={if event.click_count <= 1 or @stopped_by is none { await on.press() }}
  >
    children()
  </button>
}

// Ends any entry that's still being typed, and returns what stops this press, if anything does.
pub fn end_entry() -> Refusal? {
  if @invalid_field is none { note_invalid_field() }

  // A click doesn't always move the focus.
  if @invalid_field is none and focused_field() is some(field) {
    field.blur()
    await next_draw()
  }

  @stopped_by = if @invalid_field.take() is some(label) {
    :field(label)
  } else if state.refused is not none {
    :forecast
  } else {
    none
  }

  @stopped_by
}

fn focused_field() -> HTMLElement? {
  focused = try document.active_element
  if focused.matches("input, textarea") { focused.as<HTMLElement>() } else { none }
}
