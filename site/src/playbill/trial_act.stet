// Act V, in which coins decide who gets the cure.
import ../rules/crowd
import ../rules/results { Comparison }
import ../rules/show { Show }
import ./parts { Next, Result }

pub view TrialAct(show: Show) {
  live patients = show.selection().stage.size

  if @patients < 2 {
    <parts.TooFew needed="at least two people"/>
    return
  }

  match results.of_trial(show) {
    none => <Plan show={show} patients={@patients}/>
    some(comparison) if show.is_sealed() => <Tossed show={show} comparison={comparison}/>
    some(comparison) => <Opened show={show} comparison={comparison}/>
  }
}

view Plan(show: Show, patients: Size) {
  <h2>"Compared with what?"</h2>
  <p>"The doctor never showed us any bad cases who went without his cure. Let's put that right."</p>
  <p>
    "We pair off the {patients} on stage, in order of their scores from {show.crowd.earlier_title}. "
    "In each pair, " <strong>"a coin decides"</strong> " who gets {show.cure.title}."
    if patients % 2 == 1 { " The odd one out gets a coin of their own." }
  </p>
  <p class="ask">"Why not let the doctor choose?"</p>
  <div class="buttons"><Next label="Toss the coins" step={:toss_coins}/></div>
}

view Tossed(show: Show, comparison: Comparison) {
  (treated, untreated) = (comparison.treated, comparison.untreated)

  <h2>"The coins have spoken"</h2>
  <Result
    label="{treated.size} given {show.cure.title}"
    role={:patient}
    outcome={treated}
    is_sealed={true}
  />
  <Result
    label="{untreated.size} given nothing"
    role={:untreated}
    outcome={untreated}
    is_sealed={true}
  />
  <p>"Nobody is in both groups, and the coins never saw inside the envelope."</p>
  <p class="ask">"If the cure works, what should we see? And if it doesn't?"</p>
  <div class="buttons"><Next label="Open the envelope" step={:open_envelope}/></div>
}

view Opened(show: Show, comparison: Comparison) {
  (treated, untreated) = (comparison.treated, comparison.untreated)

  <h2>
    if treated.gain > 0 and untreated.gain > 0 {
      "Doing nothing works too!"
    } else {
      "The envelope is open"
    }
  </h2>
  <Result label="{treated.size} given {show.cure.title}" role={:patient} outcome={treated}/>
  <Result label="{untreated.size} given nothing" role={:untreated} outcome={untreated}/>
  <p>
    <strong>{standing(comparison.advantage())}</strong>
    " Only the gap between the groups could be the cure's doing."
  </p>
  <p class="ask">"How big a gap could the coins make by themselves?"</p>
  <div class="buttons">
    <button on.click={parts.advance(:toss_coins)}>"Toss again"</button>
  </div>
}

fn standing(advantage: crowd.Amount) -> Text {
  if advantage == 0 { return "It's a dead heat." }
  "The cure is {crowd.plain(advantage.abs())} {if advantage > 0 { "ahead" } else { "behind" }}."
}
