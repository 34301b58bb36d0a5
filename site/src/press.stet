// A press ends any entry, and the new answer may move the button before the press is over. So a
// button keeps hold of the spot where it was pressed, by a rule in style.css.
import browser

pub fn hold_presses() {
  document.on_pointerdown(event => {
    button = event.target?.as<Element>()?.closest("button")?.as<HTMLElement>() else return
    button.style.set_property("--press-x", "{event.client_x}px")
    button.style.set_property("--press-y", "{event.client_y}px")
  })
}
