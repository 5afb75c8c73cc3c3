// The floor of the theater. The round that's treated as first is on top, and the other hangs below.
import ../rules/crowd { Round }
import ../rules/show { Show }
import ../words
import ./axis { Axis }
import ./number_line { NumberLine }
import ./people { People }
import ./plan
import ./scenery
import ./threads

pub view Floor(show: Show, axis: Axis) {
  var spotlit: Size? = none

  // These keep their order when time is reversed, so that the two crowds are seen to change places.
  live rounds = Round.all.filter(it => show.rounds_seen().has(it))
  live hint_x = if show.crowd.worst == :high { axis.width - 16.0 } else { 16.0 }

  if show.is_sealed() {
    <scenery.Envelope round={show.crowd.round_name(show.second())} x={axis.width / 2.0} y={636.0}/>
  } else {
    <threads.Threads key={show.first()} show={show} axis={axis} spotlit={@spotlit}/>
  }
  <text class="scale-hint {show.crowd.worst.name}" x={@hint_x} y="248">
    {words.scale_hint(show.crowd)}
  </text>
  for round in @rounds {
    <NumberLine axis={axis} y={plan.line_y(show, round)}/>
    <People show={show} round={round} axis={axis} on.point={@spotlit = value}/>
  }
  if not show.is_sealed() {
    <threads.Averages key={show.first()} show={show} axis={axis}/>
  }

  // The titles are drawn last, so that a rope passes behind them.
  for round in @rounds {
    <text class="round-title" x="16" y={plan.title_y(show, round)}>
      {show.crowd.round_name(round)}
    </text>
  }
}
