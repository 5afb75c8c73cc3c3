// The sheet beside the theater, which tells the story and has the controls.
import ../rules/results
import ../rules/show { Show }
import ./backward_act { BackwardAct }
import ./bottle_act { BottleAct }
import ./cure_act { CureAct }
import ./hook_act { HookAct }
import ./parts
import ./seats { Seats }
import ./trial_act { TrialAct }
import ./trick_act { TrickAct }

pub view Playbill(show: Show) {
  <div class="playbill">
    <section
      class="story"
      class.with-record={
        show.act() == :bottle or (show.act() == :trial and not show.record.is_empty())
      }
      aria-live="polite"
    >
      match (show.act(), results.of_stage(show, :earlier)) {
        (:hook, _) => <HookAct show={show}/>
        (:backward, _) => <BackwardAct show={show}/>
        (:trial, _) => <TrialAct show={show}/>
        (:bottle, _) => <BottleAct show={show}/>
        (_, none) => <parts.TooFew needed="someone"/>
        (:trick, some(outcome)) => <TrickAct show={show} outcome={outcome}/>
        (:cure, some(outcome)) => <CureAct show={show} outcome={outcome}/>
      }
    </section>
    <Seats show={show}/>
  </div>
}
