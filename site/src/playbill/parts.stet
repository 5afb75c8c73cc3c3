// The pieces that several acts use.
import icons { Icon }
import ../rules/show { Step }
import ../state

// The main button, which moves the story on. The next one is often in another act, so the focus is
// handed to it, and a presenter can go through the whole show with one key.
pub view Next(label: Str, step: Step) {
  <button
    id="next"
    class="primary"
    on.click={
      state.play(step)
      Window.focus("next")
    }
  >
    {label}
    if step is :go_to(_) { <Icon name={icons.arrow_right}/> }
  </button>
}
