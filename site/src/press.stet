// A press ends any entry, and the new answer may move the button before the press is over. So that
// button keeps hold of the spot where it was pressed, by a rule in style.css.
import browser

var is_mid_entry = false

pub fn hold_presses() {
  document.on_input(_ => @is_mid_entry = true)
  document.on_keydown(event => if event.key == "Enter" { @is_mid_entry = false })
  document.on_focusout(event => if event.related_target is not none { @is_mid_entry = false })
  document.on_pointerdown(event => {
    button = event.target?.as<Element>()?.closest("button")?.as<HTMLElement>() else return
    _ = button.toggle_attribute("data-held", @is_mid_entry)
    if not @is_mid_entry { return }
    button.style.set_property("--press-x", "{event.client_x}px")
    button.style.set_property("--press-y", "{event.client_y}px")
  })
}
