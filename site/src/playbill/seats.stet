// The controls for who is on the stage, with any tie spelled out by name.
import ../rules/selection { TieRule }
import ../rules/show { Show }
import ../state
import ../words

pub view Seats(show: Show) {
  <div class="seats">
    <label class="slider">
      <span>"Seats on stage"</span>
      <input
        type="range"
        aria-label="Seats on stage"
        min="0"
        max={show.crowd.people.size}
        value={show.seats}
        on.input={state.play(:set_seats(value))}
      />
      <b>"{show.seats}"</b>
    </label>
    if words.tie(show) is some(sentence) {
      <Tie show={show} sentence={sentence}/>
    } else if show.seats > 0 {
      <p class="aside">"Nobody is tied for the last seat."</p>
    }
  </div>
}

view Tie(show: Show, sentence: Str) {
  live picked = show.selection()

  <div class="tie">
    <p><strong>{sentence}</strong></p>
    <div class="segmented" role="group" aria-label="How to settle the tie">
      for rule in TieRule.all {
        <button
          class="small"
          aria-pressed={rule == show.tie_rule}
          on.click={state.play(:settle_ties(rule))}
        >
          {rule.label}
        </button>
      }
    </div>
    <ul tabindex="0" aria-label="The people who are tied">
      for tied in @picked.tied {
        person = show.crowd.people.get(tied.id) else continue
        is_up = @picked.stage.has(tied)
        <li class.up={is_up}>
          if show.tie_rule == :raffle { <b>"#{tied.ticket} "</b> }
          {person.name}
          <span class="sr-only">
            if is_up { " goes up" } else { " stays down" }
          </span>
        </li>
      }
    </ul>
    <p class="aside">
      if show.tie_rule == :raffle {
        "Tickets were dealt at random. The lowest go up."
      } else {
        "That makes {@picked.stage.size} on stage."
      }
    </p>
  </div>
}
