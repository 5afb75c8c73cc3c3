// Act I, in which the class pulls the worst cases onto the stage.
import ../rules/show { Show }
import ./parts { Next }

pub view HookAct(show: Show) {
  <h2>"Find me the worst cases!"</h2>
  <p>
    "Doctor Marvello has rolled into town. Here are {show.crowd.people.size} people, lined up by "
    "their {show.crowd.unit} from {show.crowd.round_name(show.first())}."
  </p>
  <p>
    <strong>"Click someone, or drag across the crowd,"</strong>
    " to hook their column onto the stage, with everyone who has it worse."
  </p>
  <p class="ask">"Why would a swindler want the hardest cases?"</p>
  <div class="buttons">
    if show.seats == 0 {
      <Next label="Hook the worst {show.suggested_seats()}" step={:hook_the_worst}/>
    } else {
      <Next label="On to the cure" step={:go_to(:cure)}/>
    }
  </div>
}
