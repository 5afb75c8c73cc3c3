// The sheet beside the theater, which tells the story and has the controls.
import ../rules/show { Show }
import ./hook_act { HookAct }
import ./seats { Seats }

pub view Playbill(show: Show) {
  <div class="playbill">
    <section class="story"><HookAct show={show}/></section>
    <Seats show={show}/>
  </div>
}
