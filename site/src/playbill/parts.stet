// The pieces that several acts use.
import icons { Icon }
import ../picture/figure { Role }
import ../rules/crowd
import ../rules/results { Comparison, Outcome }
import ../rules/show { Step }
import ../rules/trial
import ../state
import ../words

pub fn advance(step: Step) {
  state.play(step)
  focus_next()
}

// A press often replaces its own button. The focus goes to the new main button, so that a presenter
// can go through the whole show with one key.
pub fn focus_next() { Window.focus("next") }

// The main button, which moves the story on.
pub view Next(label: Str, step: Step) {
  <button id="next" class="primary" on.click={advance(step)}>
    {label}
    if step is :go_to(_) { <Icon name={icons.arrow_right}/> }
  </button>
}

// One group's averages in the two rounds, in the color that it has in the picture.
pub view Result(
  label: Str,
  role: Role,
  outcome: Outcome,
  is_sealed: Bool = false,
  unit: Str? = none,
) {
  live after = if is_sealed { "?" } else { crowd.plain(outcome.after) }
  live note = if outcome.before == outcome.after and outcome.gain != 0 { ", rounded" } else { "" }

  <div class="result role-{role.name}">
    <span>{label}</span>
    <small>"average {crowd.plain(outcome.before)} → {@after}{@note}"</small>
    if not is_sealed { <strong>{words.change_in(unit, outcome.gain)}</strong> }
  </div>
}

// The results of a trial's two groups. `treatment` follows the first one's size, as in "6 drank
// it".
pub view TrialResults(treatment: Str, comparison: Comparison, is_sealed: Bool = false) {
  (treated, untreated) = (comparison.treated, comparison.untreated)

  <Result
    label="{treated.size} {treatment}"
    role={:patient}
    outcome={treated}
    is_sealed={is_sealed}
  />
  <Result
    label="{untreated.size} given nothing"
    role={:untreated}
    outcome={untreated}
    is_sealed={is_sealed}
  />
}

// The gap between a trial's groups, to go below their results.
pub view Standing(remedy: Str, comparison: Comparison) {
  gap = comparison.advantage

  <strong>"{if gap == 0 { "It's" } else { "{remedy} is" }} {words.gap(gap)}."</strong>
  if gap != comparison.treated.gain - comparison.untreated.gain {
    " (The figures above are rounded.)"
  }
}

// How many of the repeats did as well as the class's own trial.
pub view Count(count: Size) {
  <p class="count">
    "In " <strong>"{count} of {trial.repeats}"</strong>
    ", the treated were at least as far ahead as in yours. Those coins are ringed."
  </p>
}

pub view TooFew(needed: Str) {
  <h2>"We need more patients!"</h2>
  <p>"This act needs {needed} on stage. Add some seats below."</p>
}
