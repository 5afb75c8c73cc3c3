// The steps that Back can take back.
import ./show { Place, Scene, Step }

// `places` has where the show stood before each step, with the latest last. `is_seating` says that
// the latest was a change of seats, so that another would be part of the same step.
// `has_called_off` says that such a row began by calling off a bottle.
pub type Trail {
  pub readonly places: List<Place> = [],
  pub readonly is_seating: Bool = false,
  pub readonly has_called_off: Bool = false,
}
  claim every j, later in @places {
    every i in 0..j { is_way_back(later, @places[i]) }
  }

// Back never enters a bottle's trial from outside it, and never seals a bottle's envelope again.
pub spec fn is_way_back(from: Place, to: Place) -> Bool {
  (from.scene is :bottle(:opened | :repeated)) == (to.scene is :bottle(:opened | :repeated))
    and if to.scene is :bottle(:tossed | :opened | :repeated) {
      from.scene is :bottle(:tossed | :opened | :repeated)
        and (from.seats, from.tie_rule, from.coins) == (to.seats, to.tie_rule, to.coins)
    }
}

pub fn Trail.new() -> Trail { Trail {} }

// Notes a press that took the show from `was` to `now`. It may call off a bottle even if `was`
// doesn't show one, since Back can go to a scene before the toss.
pub fn Trail.note(edit self, step: Step, was: Place, now: Place, calls_off: Bool) {
  proved require every place in @places { is_way_back(was, place) }

  // Back goes only where the show has been, or to the stage of a bottle that was called off.
  claim every place in @places {
    any known in old @places + [was] { place == known or place == without_the_bottle(known) }
  }

  // A new step is added to those before it, and a row of changes of seats keeps its first place.
  claim if now != was and not is_final(was.scene, now.scene) {
    is_in_a_row = old @is_seating and step is :set_seats(_)
    if was.scene.is_trying_a_bottle() and now.staging() != was.staging() {
      is_in_a_row or @places.last() == Place { ..was, scene: :bottle(:waiting), coins: 0 }
    } else if not is_in_a_row {
      @places == old @places + [was]
    } else if (old @places).last() == now and not old @has_called_off {
      @places + [now] == old @places
    } else {
      @places == old @places
    }
  }

  if now == was { return }
  if is_final(was.scene, now.scene) {
    self = Trail()
    return
  }

  changes_seats = step is :set_seats(_)
  if not (changes_seats and @is_seating) {
    @places.push(was)
    @has_called_off = calls_off
  }

  @is_seating = changes_seats

  // A bottle that's called off stays so, which leaves nothing of its own steps to take back.
  if was.scene.is_trying_a_bottle() and now.staging() != was.staging() {
    @places = without_its_steps(@places)
  }

  // A row of changes that ends where it began leaves nothing to take back, unless it cost a bottle.
  if @places.last() == now and not @has_called_off { _ = @pop() }
}

// A bottle's envelope can't be sealed again with its gap on the scoreboard, and its call can't be
// made again once the label has been read.
fn is_final(from: Scene, to: Scene) -> Bool {
  (from, to) is (:bottle(:tossed), :bottle(:opened)) | (:bottle(:repeated), :label(_))
}

// Two earlier places may be alike too, if a nudge of the seats called off another bottle. They both
// stay, since that's a step.
fn without_its_steps(places: [Place]) -> List<Place> {
  claim result.last() == places.last().map(without_the_bottle)
  claim every place in result {
    any known in places { place == without_the_bottle(known) }
  }

  var kept = List<Place>()
  for place in places {
    stage = without_the_bottle(place)
    if not (place.scene.is_trying_a_bottle() and kept.last() == stage) { kept.push(stage) }
  }

  kept
}

// The same stage, ready for the next bottle's toss.
fn without_the_bottle(place: Place) -> Place {
  if place.scene.is_trying_a_bottle() {
    Place { ..place, scene: :bottle(:waiting), coins: 0 }
  } else {
    place
  }
}

pub fn Trail.pop(edit self) -> Place? {
  @is_seating = false
  @places.pop()
}
