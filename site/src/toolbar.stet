import icons { Icon }
import widgets/menus
import ./examples { Example }
import ./state

pub view Toolbar() {
  <div class="row toolbar">
    <button class="ghost" disabled={not state.can_undo} on.click={state.go_back()}>
      <Icon name={icons.undo_2}/>"Undo"
    </button>
    <button class="ghost" disabled={not state.can_redo} on.click={state.go_forward()}>
      <Icon name={icons.redo_2}/>"Redo"
    </button>
    <menus.Menu>
      view label() { "Examples" <Icon name={icons.chevron_down}/> }
      for example in Example.all {
        <menus.MenuItem on.click={state.open(example)}>{example.title}</menus.MenuItem>
      }
    </menus.Menu>
  </div>
}
