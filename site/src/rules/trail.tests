import ./invent { Recipe }
import ./samples
import ./tent { Tent }

fn after(steps: [Step]) -> Tent {
  var tent = Tent(:loaded(samples.six()), 1)
  for step in steps { tent.play(step) }
  tent
}

// The seats after each press of Back, until it's greyed out.
fn seats_going_back(take tent: Tent) -> List<Size> {
  var seats = List<Size>()
  while tent.can_go_back() {
    tent.go_back()
    seats.push(tent.seen().seats)
  }

  seats
}

test "changes of seats in a row are one step, even with an idle press between them" {
  expect seats_going_back(after([:set_seats(1), :go_to(:hook), :set_seats(2), :set_seats(3)]))
    == [0]
  expect seats_going_back(after([:set_seats(1), :choose(:duck), :set_seats(2)])) == [1, 1, 0]
}

test "changes of seats that end where they began are no step" {
  steps: List<Step> = [:set_seats(2), :choose(:duck), :set_seats(3), :set_seats(2)]
  expect seats_going_back(after(steps)) == [2, 0]
  expect seats_going_back(after(steps + [Step.set_seats(4)])) == [2, 2, 0]
}

test "changes of seats that end where they began are a step if they called off a trial" {
  opened = after([:set_seats(4), :go_to(:trial), :toss_coins, :open_envelope])
  var tent = copy opened
  for seats in [5, 4] { tent.play(:set_seats(seats)) }
  tent.go_back()
  expect tent.seen() == opened.seen()
}

test "the toss of a bottle that was called off is no step, since there's nothing to take back" {
  var tent = Tent(:invented(Recipe { seed: 5 }), 1)
  for step in [Step.go_to(:bottle), Step.toss_coins, Step.set_seats(20)] { tent.play(step) }
  expect seats_going_back(tent) == [12, 0]
}

test "Back ends a row of changes of seats" {
  var tent = after([:set_seats(2), :choose(:duck), :set_seats(5)])
  tent.go_back()
  tent.play(:set_seats(3))
  expect seats_going_back(tent) == [2, 2, 0]
}

test "Back doesn't reach past other scores, but a luck slider that stays put brings none" {
  var tent = Tent(:invented(Recipe { seed: 5, luck: 60 }), 1)
  for step in [Step.choose(:duck), Step.go_to(:trick)] { tent.play(step) }
  tent.set_luck(60)
  expect tent.can_go_back()
  if each(true, false) { tent.set_luck(10) } else { tent.restart(:loaded(samples.six()), 2) }
  was = tent
  tent.go_back()
  expect not was.can_go_back() and tent == was and tent.seen().cure == :duck
}
