// The sheet beside the theater, which tells the story and has the controls.
import ../rules/show { Show }
import ./cure_act { CureAct }
import ./hook_act { HookAct }
import ./seats { Seats }

pub view Playbill(show: Show) {
  <div class="playbill">
    <section class="story">
      if show.act() == :hook { <HookAct show={show}/> } else { <CureAct show={show}/> }
    </section>
    <Seats show={show}/>
  </div>
}
