// The big picture: a stage at the top, and the crowd standing on a number line below it.
import viewport
import ../rules/bottle { Contents }
import ../rules/results
import ../rules/show { Show }
import ../words
import ./coin_pile { CoinPile }
import ./floor { Floor }
import ./layout { Area }
import ./people
import ./plan
import ./scenery
import ./unveiling { Unveiling }

// `label` is what a bottle holds, while its label is being read.
// `on.hook` has the number of worst cases that someone has pulled up with the pointer.
pub view Theater(show: Show, label: Contents?, on.hook: Size) {
  // Where the pointer went down, for as long as it's held.
  var grabbed_x: F64? = none

  live is_narrow = viewport.width < 640
  live width = if @is_narrow { plan.narrow_width } else { plan.full_width }
  live is_finale = show.scene == :trial(:repeated)
  live axis = plan.scale(show, @width)

  // An event gives pixels on the screen, and the picture may be drawn at any size.
  fn position(event: PointerEvent) -> (F64, F64) {
    (event.x * @width / event.width, event.y * @width / event.width)
  }

  fn grab(event: PointerEvent) {
    (x, y) = position(event)
    if show.act() != :hook or event.button != 0 { return }
    if not (scenery.floor_top < y < plan.lone_line_y + 25.0) { return }
    @grabbed_x = x

    // A finger may only be starting to scroll.
    if not event.touch { pull(event) }
  }

  // Along the floor, the pointer sweeps up everyone that it passes. On the stage, it has brought
  // just those that it first grabbed.
  fn pull(event: PointerEvent) {
    start = @grabbed_x else return
    (x, y) = position(event)
    on.hook(plan.seats_through(show, @axis, if y < scenery.floor_top { start } else { x }))
  }

  <svg
    class="theater act-{show.act().name}"
    viewBox="0 0 {@width} {plan.height}"
    role="img"
    aria-label="The theater. {words.headline(show)}"
    on.pointerdown={grab(event)}
    on.pointermove={if not event.touch or event.dx.abs() > event.dy.abs() { pull(event) }}
    on.pointerup={
      pull(event)
      @grabbed_x = none
    }
    on.pointercancel={@grabbed_x = none}
  >
    <rect class="ground" width={@width} height={plan.height}/>
    <scenery.Stage width={@width}/>
    <scenery.Curtains width={@width}/>
    <Signs show={show} stage={plan.stage_area(@width)}/>
    if not @is_narrow or show.seats == 0 { <scenery.Doctor is_leaving={@is_finale}/> }
    if show.phase() == :repeated {
      <people.Patients show={show} axis={@axis}/>
      if label is some(contents) and results.of_trial(show) is some(comparison) {
        <Unveiling contents={contents} comparison={comparison} width={@width}/>
      } else {
        <CoinPile show={show} width={@width}/>
      }
    } else {
      <Floor show={show} axis={@axis}/>
    }
  </svg>
}

view Signs(show: Show, stage: Area) {
  if show.groups() is none {
    <scenery.Sign text={words.headline(show)} x={stage.center()} room={stage.width - 50.0}/>
  } else {
    (left, right) = stage.halves()
    <path class="divider" d="M{stage.center()} 0V212"/>
    <scenery.Sign text="Given {words.remedy(show)}" x={left.center()} room={left.width}/>
    <scenery.Sign
      class="role-untreated"
      text="Given nothing"
      x={right.center()}
      room={right.width}
    />
  }
}
