// The steps that Back can take back.
import ./show { Place, Scene, Step }

// `places` has where the show stood before each step, with the latest last. `is_seating` says that
// the latest was a change of seats, so that another would be part of the same step.
pub type Trail { pub readonly places: List<Place> = [], pub readonly is_seating: Bool = false }

pub fn Trail.new() -> Trail { Trail {} }

// Notes a press that took the show from `was` to `now`.
pub fn Trail.note(edit self, step: Step, was: Place, now: Place) {
  if now == was { return }
  if is_final(was.scene, now.scene) {
    self = Trail()
    return
  }

  changes_seats = step is :set_seats(_)
  if not (changes_seats and @is_seating) { @places.push(was) }
  @is_seating = changes_seats

  // A bottle that's called off stays so, which leaves nothing of its own steps to take back.
  if was.scene.is_trying_a_bottle() and now.staging() != was.staging() {
    @places = @places.map(without_the_bottle)
    @places.dedup()
  }

  // A row of changes that ends where it began leaves nothing to take back.
  if @places.last() == now { _ = @pop() }
}

// A bottle's envelope can't be sealed again with its gap on the scoreboard, and its call can't be
// made again once the label has been read.
fn is_final(from: Scene, to: Scene) -> Bool {
  (from, to) is (:bottle(:tossed), :bottle(:opened)) | (:bottle(:repeated), :label(_))
}

// The same stage, ready for the next bottle's toss.
fn without_the_bottle(place: Place) -> Place {
  if place.scene.is_trying_a_bottle() {
    Place { ..place, scene: :bottle(:waiting), coins: 0 }
  } else {
    place
  }
}

pub fn Trail.pop(edit self) -> Place? {
  @is_seating = false
  @places.pop()
}
