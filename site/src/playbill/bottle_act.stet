// Act VI, in which the class tries a bottle that may really work.
import ../rules/bottle { Contents }
import ../rules/crowd
import ../rules/results { Comparison }
import ../rules/scene { Call }
import ../rules/show { Show }
import ../rules/trial
import ../state
import ../words
import ./parts { Next, TrialResults }
import ./scoreboard { Scoreboard }

pub view BottleAct(show: Show) {
  live patients = show.selection().stage.size

  if not show.crowd.is_invented() {
    <RealPeople/>
  } else if @patients < 2 {
    <parts.TooFew needed="at least two people"/>
  } else {
    match results.of_trial(show) {
      none => <Plan show={show} patients={@patients}/>
      some(comparison) if show.is_sealed() => <Tossed comparison={comparison}/>
      some(comparison) if show.scene == :bottle(:opened) => <Opened comparison={comparison}/>
      some(comparison) => if show.scene is :label(call) and state.revealed is some(read) {
        <Label show={show} comparison={comparison} call={call} contents={read.contents}/>
      } else {
        <Chance show={show} gap={comparison.advantage}/>
      }
    }
  }
  if not state.scoreboard.is_empty() { <Scoreboard entries={state.scoreboard}/> }
}

view RealPeople() {
  <h2>"No bottle for real people"</h2>
  <p>
    "Each bottle needs a fresh day of counts, and we can't invent a day for real people. This act "
    "needs an invented crowd."
  </p>
  <p class="aside">"It takes the place of your scores, and starts a new record of tosses."</p>
  <div class="buttons">
    <button id="next" class="primary" on.click={invent_a_town()}>"Invent a new crowd"</button>
  </div>
}

fn invent_a_town() {
  state.invent_crowd_in(:bottle, state.town_size)
  parts.focus_next()
}

view Plan(show: Show, patients: Size) {
  <h2>"Medicine, or water?"</h2>
  <p>
    "It's even odds. Real medicine takes away {crowd.plain(Contents.real.strength)} hiccups, and "
    "water does nothing."
  </p>
  <p>
    "We pair off {show.crowd.earlier_name}'s worst {patients}, and coins decide who drinks. "
    "Everyone is counted on a fresh " <strong>{show.crowd.later_name}</strong> "."
  </p>
  <p class="ask">"How could we tell, without reading the label?"</p>
  <div class="buttons"><Next label="Toss the coins" step={:toss_coins}/></div>
}

view Tossed(comparison: Comparison) {
  <h2>"Bottoms up!"</h2>
  <TrialResults treatment="drank it" comparison={comparison} is_sealed={true}/>
  <p>"A bottle gets one toss, and the coins don't know what's in it."</p>
  <p class="ask">"If it's only water, will the drinkers still improve?"</p>
  <div class="buttons"><Next label="Open the envelope" step={:open_envelope}/></div>
}

view Opened(comparison: Comparison) {
  <h2>"The envelope is open"</h2>
  <TrialResults treatment="drank it" comparison={comparison}/>
  <p><parts.Standing remedy="The bottle" comparison={comparison}/></p>
  <p class="ask">"Could it be chance? Let's split them again. Nobody drinks twice."</p>
  <div class="buttons"><Next label="Run {trial.repeats} splits" step={:repeat_trial}/></div>
}

view Chance(show: Show, gap: crowd.Amount) {
  live count = results.count_as_far_ahead(show)

  <h2>
    if bottle.stands_out(@count) { "The gap stands out" } else { "Chance could have done it" }
  </h2>
  <p>"Each coin splits the same counts again. The dark one is yours: {words.gap(gap)}."</p>
  <parts.Count count={@count}/>
  <p>
    if bottle.stands_out(@count) {
      "Chance seldom does that well."
    } else {
      "That doesn't prove that it's water."
    }
  </p>
  <p class="ask">"What's in the bottle? Your call is final."</p>

  // The focus comes to the call that takes no side, and none of them is red.
  <div class="buttons abreast" role="group" aria-label="Your call">
    for call in Call.all {
      <button
        id={if call == :cant_tell { "next" } else { none }}
        on.click={parts.advance(:call(call))}
      >
        {call.label}
      </button>
    }
  </div>
}

view Label(show: Show, comparison: Comparison, call: Call, contents: Contents) {
  live stood_out = bottle.stands_out(results.count_as_far_ahead(show))

  <h2>"The label says: {contents.label}!"</h2>
  <dl class="tally findings">
    for i, (title, figure) in words.findings(comparison, contents) key i {
      <div><dt>{title}</dt><dd>{figure}</dd></div>
    }
  </dl>
  <p>
    <strong>{judge(call, contents)}</strong>
    " {moral(contents, @stood_out)}"
    if contents == :real and not @stood_out and not show.selection().rest.is_empty() {
      " Try more seats."
    }
  </p>
  <p class="ask">
    "Which can we trust: the drinkers' own change, which the doctor quotes, or the gap?"
  </p>
  <div class="buttons"><Next label="Next bottle" step={:next_bottle}/></div>
}

table judge(call: Call, contents: Contents) -> Str {
  :real      | :real  => "You called it!"
  :water     | :water => "You called it!"
  :cant_tell | _      => "You couldn't tell."
  _          | _      => "It fooled you!"
}

table moral(contents: Contents, stood_out: Bool) -> Str {
  :real  | true  => "A fair test found a real medicine."
  :real  | false => "The trial missed a real medicine."
  :water | true  => "Water stood out! Chance does that up to about one time in twenty."
  :water | false => "Water didn't stand out, and it seldom does."
}
