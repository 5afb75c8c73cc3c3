// Act II, in which the patients get a useless cure, and seem to get better.
import ../picture/props { Prop }
import ../rules/cure { Cure }
import ../rules/results { Outcome }
import ../rules/show { Show }
import ../state
import ./parts { Next, Result }

pub view CureAct(show: Show, outcome: Outcome) {
  <h2>
    if show.is_sealed() {
      "Choose their medicine!"
    } else if outcome.gain > 0 {
      "It works! Or does it?"
    } else {
      "Oh dear. It flopped."
    }
  </h2>
  <Shelf chosen={show.cure}/>
  if show.is_sealed() { <Pitch show={show}/> } else { <Verdict show={show} outcome={outcome}/> }
}

view Pitch(show: Show) {
  <p class="patter">"“Behold {show.cure.title}! {show.cure.boast}”"</p>
  <p>
    "Between us, it does nothing at all. The scores from {show.crowd.round_name(show.second())} are "
    "already sealed in the envelope."
  </p>
  <p class="ask">"Will the people on stage do better, worse or the same?"</p>
  <div class="buttons"><Next label="Award {show.cure.title}" step={:award_cure}/></div>
}

view Verdict(show: Show, outcome: Outcome) {
  <Result
    label="The {outcome.size} on stage"
    role={:patient}
    outcome={outcome}
    unit={show.crowd.unit}
  />
  <p>
    <strong>"{outcome.improved} of {outcome.size} improved."</strong>
    " Follow their red threads from {show.crowd.round_name(show.first())} down to "
    "{show.crowd.round_name(show.second())}."
  </p>
  <p class="ask">"Try another cure. Why doesn't a single number change?"</p>
  <div class="buttons"><Next label="Now try it backward" step={:go_to(:backward)}/></div>
}

view Shelf(chosen: Cure) {
  <div class="shelf" role="group" aria-label="Cures">
    for cure in Cure.all {
      <button class="plain" aria-pressed={cure == chosen} on.click={state.play(:choose(cure))}>
        <svg viewBox="-22 -26 44 32" aria-hidden="true"><Prop cure={cure}/></svg>
        {cure.label}
      </button>
    }
  </div>
}
