// Act V, in which coins decide who gets the cure.
import ../rules/results { Comparison }
import ../rules/show { Show }
import ../rules/trial
import ../state
import ./parts { Next, TrialResults }
import ./record { Record }

pub view TrialAct(show: Show) {
  live patients = show.selection().stage.size

  if @patients < 2 {
    <parts.TooFew needed="at least two people"/>
    return
  }

  match results.of_trial(show) {
    none => <Plan show={show} patients={@patients}/>
    some(comparison) if show.is_sealed() => <Tossed show={show} comparison={comparison}/>
    some(_) if show.scene == :trial(:repeated) => <Finale show={show}/>
    some(comparison) => <Opened show={show} comparison={comparison}/>
  }
}

view Plan(show: Show, patients: Size) {
  <h2>"Compared with what?"</h2>
  <p>"The doctor never showed us any bad cases who went without his cure. Let's put that right."</p>
  <p>
    "We pair off the {patients} on stage, in order of their scores from {show.crowd.earlier_name}. "
    "In each pair, " <strong>"a coin decides"</strong> " who gets {show.cure.title}."
    if patients % 2 == 1 { " The odd one out gets a coin of their own." }
  </p>
  <p class="ask">"Why not let the doctor choose?"</p>
  <div class="buttons"><Next label="Toss the coins" step={:toss_coins}/></div>
}

view Tossed(show: Show, comparison: Comparison) {
  <h2>"The coins have spoken"</h2>
  <TrialResults treatment="given {show.cure.title}" comparison={comparison} is_sealed={true}/>
  <p>"Nobody is in both groups, and the coins never saw inside the envelope."</p>
  <Record show={show}/>
  <p class="ask">"If the cure works, what should we see? And if it doesn't?"</p>
  <div class="buttons"><Next label="Open the envelope" step={:open_envelope}/></div>
}

view Opened(show: Show, comparison: Comparison) {
  <h2>
    if comparison.treated.gain > 0 and comparison.untreated.gain > 0 {
      "Doing nothing works too!"
    } else {
      "The envelope is open"
    }
  </h2>
  <TrialResults treatment="given {show.cure.title}" comparison={comparison}/>
  <p>
    <parts.Standing remedy="The cure" comparison={comparison}/>
    " Only the gap between the groups could be the cure's doing."
  </p>
  <Record show={show}/>
  <p class="ask">"How big a gap could the coins make by themselves?"</p>
  <div class="buttons">
    <button on.click={parts.advance(:toss_coins)}>"Toss again"</button>
    <Next label="Run {trial.repeats} trials" step={:repeat_trial}/>
  </div>
}

view Finale(show: Show) {
  live gaps = results.repeat_trial(show)

  <h2>"The doctor is leaving town"</h2>
  <p>"Each coin is one more split of the same people. The dark one is yours. The cure did:"</p>
  <dl class="tally">
    <div><dt>"Worse"</dt><dd>"{@gaps.count(it => it < 0)}"</dd></div>
    <div><dt>"The same"</dt><dd>"{@gaps.count(it => it == 0)}"</dd></div>
    <div><dt>"Better"</dt><dd>"{@gaps.count(it => it > 0)}"</dd></div>
  </dl>
  <parts.Count count={results.count_as_far_ahead(show)}/>
  <p>"Chance alone made all of these gaps. A real medicine has to stand out from the pile."</p>
  <Record show={show}/>
  <p class="ask">
    "Speed cameras go up where crashes were worst, and crashes fall. How would you test them fairly?"
  </p>
  <div class="buttons abreast">
    if show.crowd.is_invented() and show.crowd.people.size < state.city_size {
      <button on.click={try_a_city(show)}>"Try a bigger trial"</button>
    }
    <button on.click={parts.advance(:toss_coins)}>"Toss again"</button>
    <Next label="Mystery bottle" step={:go_to(:bottle)}/>
  </div>
}

// With more people in each group, chance makes smaller gaps. So that the two trials can be
// compared, the city has the same luck, and no smaller a share of it goes up.
fn try_a_city(town: Show) {
  seats = town.selection().stage.size * state.city_size / town.crowd.people.size
  luck = state.invented_luck else panic("the town was invented")
  state.invent_crowd_in(:trial, state.city_size, luck: luck, min_seats: seats)
  parts.focus_next()
}
