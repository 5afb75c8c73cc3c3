// Act II, in which the patients get a useless cure, and seem to get better.
import ../picture/props { Prop }
import ../rules/cure { Cure }
import ../rules/show { Show }
import ../state
import ./parts { Next }

pub view CureAct(show: Show) {
  <h2>"Choose their medicine!"</h2>
  <Shelf chosen={show.cure}/>
  <p class="patter">"“Behold {show.cure.title}! {show.cure.boast}”"</p>
  <p>
    "Between us, it does nothing at all. The scores from {show.crowd.title(show.second())} are "
    "already sealed in the envelope."
  </p>
  <p class="ask">"Will the people on stage do better, worse or the same?"</p>
  <div class="buttons"><Next label="Award {show.cure.title}" step={:award_cure}/></div>
}

view Shelf(chosen: Cure) {
  <div class="shelf" role="group" aria-label="Cures">
    for cure in Cure.all {
      <button class="plain" aria-pressed={cure == chosen} on.click={state.play(:choose(cure))}>
        <svg viewBox="-22 -26 44 32" aria-hidden="true"><Prop cure={cure}/></svg>
        {cure.label}
      </button>
    }
  </div>
}
