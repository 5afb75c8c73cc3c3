// Act I, in which the class pulls the worst cases onto the stage.
import ../rules/show { Show }
import ../state

pub view HookAct(show: Show) {
  <h2>"Find me the worst cases!"</h2>
  <p>
    "Doctor Marvello has rolled into town. Here are {show.crowd.people.size} people, lined up by "
    "their {show.crowd.unit} from {show.crowd.title(show.first())}."
  </p>
  <p>
    <strong>"Click someone, or drag across the crowd,"</strong>
    " to hook their column onto the stage, with everyone who has it worse."
  </p>
  <div class="buttons">
    <button class="primary" on.click={state.play(:set_seats(show.suggested_seats()))}>
      "Hook the worst {show.suggested_seats()}"
    </button>
  </div>
}
