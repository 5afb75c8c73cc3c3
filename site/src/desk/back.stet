// The button for one press too many.
import icons { Icon }
import ../state

pub view Back() {
  <div id="back" class="back" tabindex="-1">
    <button disabled={not state.can_go_back} on.click={go_back()}>
      <Icon name={icons.undo_2}/>
      "Back"
    </button>
  </div>
}

// Enter mustn't take back another step, so the focus leaves the button even in a scene that has no
// main one to go to.
fn go_back() {
  state.go_back()
  Window.focus("back")
  Window.focus("next")
}
