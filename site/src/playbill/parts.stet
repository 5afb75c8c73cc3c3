// The pieces that several acts use.
import icons { Icon }
import ../picture/figure { Role }
import ../rules/crowd
import ../rules/results { Outcome }
import ../rules/show { Step }
import ../state
import ../words

// The main button, which moves the story on. The next one is often in another act, so the focus is
// handed to it, and a presenter can go through the whole show with one key.
pub view Next(label: Str, step: Step) {
  <button
    id="next"
    class="primary"
    on.click={
      state.play(step)
      Window.focus("next")
    }
  >
    {label}
    if step is :go_to(_) { <Icon name={icons.arrow_right}/> }
  </button>
}

// One group's averages in the two rounds, in the color that it has in the picture.
pub view Result(label: Str, role: Role, outcome: Outcome) {
  <div class="result role-{role.name}">
    <span>{label}</span>
    <small>"average {crowd.plain(outcome.before)} → {crowd.plain(outcome.after)}"</small>
    <strong>{words.change(outcome.gain)}</strong>
  </div>
}

pub view TooFew(needed: Str) {
  <h2>"We need more patients!"</h2>
  <p>"This act needs {needed} on stage. Add some seats below."</p>
}
