// Act III, in which the cure works on the past too.
import ../rules/results { Outcome }
import ../rules/show { Show }
import ./parts { Next, Result }

pub view BackwardAct(show: Show) {
  live is_reversed = show.first() == :later
  live backward = results.of_stage(show, :later)

  <h2>
    if @is_reversed { "Time is running backward" } else { "Can it cure the past?" }
  </h2>
  if results.of_stage(show, :earlier) is some(forward) {
    <Result
      label="The worst {forward.size}, forward"
      role={if @is_reversed { :onlooker } else { :patient }}
      outcome={forward}
    />
  }
  if @is_reversed {
    if @backward is some(outcome) {
      <Result label="The worst {outcome.size}, backward" role={:patient} outcome={outcome}/>
    }
    <p>{moral(@backward)}</p>
    <p class="ask">"If the cure didn't move their scores, what did?"</p>
    <div class="buttons">
      <button on.click={parts.advance(:reverse_time)}>"Run forward"</button>
      <Next label="Expose the trick" step={:go_to(:trick)}/>
    </div>
  } else {
    <p>
      "Let's pretend that {show.crowd.later_name} came first. We'll hook its worst cases, award "
      "them {show.cure.title}, and see how they do when {show.crowd.earlier_name} comes around."
    </p>
    <p class="ask">"Could a real medicine change what has already happened?"</p>
    <div class="buttons"><Next label="Reverse time" step={:reverse_time}/></div>
  }
}

fn moral(backward: Outcome?) -> Str {
  match backward {
    none => "Nobody is on stage in this direction. Add some seats below."
    some(outcome) if outcome.gain > 0 => "It worked before they took it! No medicine can do that."
    else => "No backward miracle this time. Luck may play little part, or the whole crowd may have improved between the rounds."
  }
}
