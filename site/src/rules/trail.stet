// The steps that Back can take back.
import ./scene { Scene }
import ./show { Place, Step }

// A row of changes of seats is one step, which goes on until another step or Back ends it.
pub type LastStep = ended | seating(has_called_off: Bool)

// `places` has where the show stood before each step, with the latest last.
pub type Trail { pub readonly places: List<Place> = [], pub readonly last_step: LastStep = :ended }
  claim every j, later in @places {
    every i in 0..j { is_way_back(later, @places[i]) }
  }

// Back never enters a bottle's trial from outside it, and never seals a bottle's envelope again.
pub spec fn is_way_back(from: Place, to: Place) -> Bool {
  (from.scene is :bottle(:opened | :repeated)) == (to.scene is :bottle(:opened | :repeated))
    and if to.scene is :bottle(:tossed | :opened | :repeated) {
      from.scene is :bottle(:tossed | :opened | :repeated)
        and (from.seats, from.tie_rule, from.toss_id) == (to.seats, to.tie_rule, to.toss_id)
    }
}

pub fn Trail.new() -> Trail { Trail {} }

// Notes a press that took the show from `was` to `now`. Only the scoreboard knows whether that
// called off a bottle, since Back may have gone to a scene before its toss.
pub fn Trail.note(edit self, step: Step, was: Place, now: Place, calls_off: Bool) {
  proved require every place in @places { is_way_back(was, place) }

  // Back goes only where the show has been, or to the stage of a bottle that was called off.
  claim every place in @places {
    any known in old @places + [was] { place == known or place == without_the_bottle(known) }
  }

  // A new step is added to those before it, and a row of changes of seats keeps its first place.
  claim if now != was and not is_final(was.scene, now.scene) {
    is_in_a_row = old @last_step != :ended and step is :set_seats(_)
    if calls_off and was.scene is :bottle(:tossed | :opened | :repeated) {
      is_in_a_row or @places.last() == Place { ..was, scene: :bottle(:waiting), toss_id: 0 }
    } else if not is_in_a_row {
      @places == old @places + [was]
    } else if (old @places).last() == now and old @last_step == :seating(has_called_off: false) {
      @places + [now] == old @places
    } else {
      @places == old @places
    }
  }

  if now == was { return }
  if is_final(was.scene, now.scene) {
    self = Trail()
    return
  }

  changes_seats = step is :set_seats(_)
  if not changes_seats or @last_step == :ended {
    @places.push(was)
    @last_step = if changes_seats { :seating(has_called_off: calls_off) } else { :ended }
  }

  // A bottle that's called off stays so, which leaves nothing of its own steps to take back.
  if calls_off { @places = without_its_steps(@places) }

  // A row of changes that ends where it began leaves nothing to take back, unless it cost a bottle.
  if @last_step == :seating(has_called_off: false) and @places.last() == now { _ = @pop() }
}

// A bottle's envelope can't be sealed again with its gap on the scoreboard, and its call can't be
// made again once the label has been read.
fn is_final(from: Scene, to: Scene) -> Bool {
  (from, to) is (:bottle(:tossed), :bottle(:opened)) | (:bottle(:repeated), :label(_))
}

// Two earlier places may be alike too, if a nudge of the seats called off another bottle. They both
// stay, since that's a step.
fn without_its_steps(places: [Place]) -> List<Place> {
  claim result.last() == places.last().map(without_the_bottle)
  claim every place in result {
    any known in places { place == without_the_bottle(known) }
  }

  claim if places.all(it => not shows_an_uncalled_bottle(it.scene)) { result == places }

  var kept = List<Place>()
  for place in places {
    stage = without_the_bottle(place)
    if not (shows_an_uncalled_bottle(place.scene) and kept.last() == stage) { kept.push(stage) }
  }

  kept
}

// The same stage, ready for the next bottle's toss.
fn without_the_bottle(place: Place) -> Place {
  if shows_an_uncalled_bottle(place.scene) {
    Place { ..place, scene: :bottle(:waiting), toss_id: 0 }
  } else {
    place
  }
}

fn shows_an_uncalled_bottle(scene: Scene) -> Bool {
  scene is :bottle(:tossed | :opened | :repeated)
}

pub fn Trail.pop(edit self) -> Place? {
  @last_step = :ended
  @places.pop()
}
