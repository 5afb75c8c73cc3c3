// The big picture: a stage at the top, and the crowd standing on a number line below it.
import viewport
import ../rules/show { Show }
import ./axis { Axis }
import ./figure { Figure, Placed }
import ./layout { Band }
import ./number_line { NumberLine }
import ./scenery

const height = 680.0

pub view Theater(show: Show) {
  // A phone gets a narrower theater, so that the people in it aren't too small.
  live is_narrow = viewport.width < 640
  live width = if @is_narrow { 520.0 } else { 960.0 }
  live axis = Axis.for_crowd(show.crowd, @width)
  live spots = layout.stack(show.crowd.scores(:earlier), @axis, Band { top: 275.0, height: 290.0 })

  <svg class="theater" viewBox="0 0 {@width} {height}" role="img" aria-label="The theater">
    <rect class="ground" width={@width} height={height}/>
    <scenery.Stage width={@width}/>
    <scenery.Sign text="Step right up!" x={@width / 2.0} room={@width - 140.0}/>
    <scenery.Curtains width={@width}/>
    if not @is_narrow { <scenery.Doctor/> }
    <NumberLine axis={@axis} y={565.0}/>
    <text class="round-title" x="16" y="256">{show.crowd.title(:earlier)}</text>
    <g class="round-earlier">
      for id, spot in @spots key id {
        <Placed class="person" spot={spot}><Figure id={id} role={:onlooker} mood={:calm}/></Placed>
      }
    </g>
  </svg>
}
