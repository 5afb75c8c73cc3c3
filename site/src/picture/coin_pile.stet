// The finale: a coin for each of many trials, piled up by how far ahead the cure came out.
import ../rules/crowd { Amount }
import ../rules/results
import ../rules/show { Show }
import ./axis { Axis, to_float }
import ./figure { Placed }
import ./layout { Band }
import ./number_line { NumberLine }

const band = Band { top: 315.0, height: 305.0 }
const line_y = band.top + band.height

pub view CoinPile(show: Show, width: F64) {
  live gaps = results.repeat_trial(show)
  live marks = results.as_far_ahead(show)
  live boast = doctors_claim(show) else 0
  live scale = around_zero(@gaps + [max(@boast, 0)], results.places(show.crowd), width)

  <Flag label="No effect" x={@scale.x(0)} y={290.0}/>
  if @boast > 0 {
    <Flag
      class="role-patient"
      label="The doctor claimed {crowd.plain(@boast)}"
      x={@scale.x(@boast)}
      y={258.0}
    />
  }
  <NumberLine axis={@scale} y={line_y}/>
  for trial, spot in layout.stack(@gaps, [], @scale, band) key trial {
    <Placed spot={spot}>
      <circle
        class="coin"
        class.ahead={@gaps[trial] > 0}
        class.behind={@gaps[trial] < 0}
        class.marked={@marks[trial]}
        class.own={trial == 0}
        data-tip={crowd.plain(@gaps[trial])}
        cy="-14"
        r="13"
        style.animation-delay="{(@gaps.size - trial) * 10}ms"
      />
    </Placed>
  }
  <text class="side" x={width / 4.0} y="660">"← the cure did worse"</text>
  <text class="side" x={width * 0.75} y="660">"the cure did better →"</text>
}

// He gave his cure to the whole stage, but only the treated have had the bottle.
fn doctors_claim(show: Show) -> Amount? {
  if show.act() == :bottle { return results.of_trial(show)?.treated.gain }
  results.of_stage(show, :earlier)?.gain
}

// The scale is the same on both sides, so that a lopsided pile would look lopsided.
fn around_zero(amounts: [Amount], places: Size, width: F64) -> Axis {
  grain = F64.from_decimal(1, -places)
  reach = max(to_float(amounts.map(it => it.abs()).max() else 0), 5.0 * grain)
  Axis(-reach, reach, grain, width)
}

view Flag(label: Str, x: F64, y: F64, ...g) {
  <g class="flag" ...>
    <path d="M{x} {y - 10.0}V{line_y}"/>
    <text x={x - 8.0} y={y}>{label}</text>
  </g>
}
