// Act IV, which shows what the doctor left out.
import ../rules/crowd
import ../rules/invent { Percent }
import ../rules/results { Outcome }
import ../rules/show { Show }
import ../state
import ./parts { Next, Result }

pub view TrickAct(show: Show, outcome: Outcome) {
  <h2>"Regression to the mean"</h2>
  <Result label="The worst {outcome.size}" role={:patient} outcome={outcome}/>
  if results.of_best(show) is some(best) {
    <Result label="The best {best.size}, given nothing" role={:best} outcome={best}/>
  }
  if results.of_everyone(show) is some(everyone) {
    <Result label="All {everyone.size} together" role={:onlooker} outcome={everyone}/>
  }
  <p>
    "Pick the worst, and you pick the unlucky too. Luck doesn't last, so both ends tend to drift "
    "back to the middle."
    if results.usual_on_stage(show) is some(usual) {
      <strong>" On an ordinary day, our patients average {crowd.plain(usual)}."</strong>
    }
  </p>
  <div class="buttons">
    if state.invented_luck is some(luck) { <LuckSlider luck={luck}/> }
    <Next label="Run a fair test" step={:go_to(:trial)}/>
  </div>
}

view LuckSlider(luck: Percent) {
  <label class="slider">
    <span>"How much is luck?"</span>
    <input
      type="range"
      aria-label="How much is luck?"
      min="0"
      max="100"
      step="5"
      value={luck}
      on.input={state.set_luck(value)}
    />
    <b>"{luck}%"</b>
  </label>
}
