// The steps that Back can take back.
import ./show { Place, Step }

// `places` has where the show stood before each step, with the latest last. `is_seating` says that
// the latest was a change of seats, so that another would be part of the same step.
pub type Trail { pub readonly places: List<Place> = [], pub readonly is_seating: Bool = false }

pub fn Trail.new() -> Trail { Trail {} }

// Notes a press that took the show from `was` to `now`.
pub fn Trail.note(edit self, step: Step, was: Place, now: Place) {
  if now == was { return }
  changes_seats = step is :set_seats(_)
  if not (changes_seats and @is_seating) { @places.push(was) }
  @is_seating = changes_seats

  // A row of changes that ends where it began leaves nothing to take back.
  if @places.last() == now { _ = @pop() }
}

pub fn Trail.pop(edit self) -> Place? {
  @is_seating = false
  @places.pop()
}
