import ./samples

// Nothing is sealed in the fourth act, which has the luck slider.
fn at_the_trick(take source: Source) -> Tent {
  var tent = Tent(source, 1)
  tent.play(:go_to(:trick))
  tent
}

test "the luck slider leaves a teacher's scores alone, though a crowd was invented before them" {
  var tent = at_the_trick(:invented(Recipe { seed: 5 }))
  tent.restart(:loaded(samples.six()), 2)
  tent.play(:go_to(:trick))
  tent.set_luck(0)
  expect tent.seen().crowd == samples.six() and tent.luck() is none
}

test "the luck slider invents the same people again, and keeps the show's place" {
  var tent = at_the_trick(:invented(Recipe { seed: 5, size: 20 }))
  tent.set_luck(10)
  expect tent.seen().crowd == invent.invent(Recipe { seed: 5, size: 20, luck: 10 })
  expect tent.seen().scene == :trick and tent.seen().seats == 5
}

test "only other scores start a new record, and they don't bring the old coins back" {
  var tent = Tent(:invented(Recipe { seed: 5 }), 1)
  for step in [Step.go_to(:trial), Step.toss_coins] { tent.play(step) }
  first_groups = tent.seen().groups()
  tent.play(:go_to(:trick))
  tent.set_luck(invent.default_luck)
  expect tent.seen().record.size == 1

  tent.set_luck(10)
  tent.set_luck(invent.default_luck)
  expect tent.seen().record.is_empty()
  for step in [Step.go_to(:trial), Step.toss_coins] { tent.play(step) }
  expect tent.seen().record.size == 1 and tent.seen().groups() != first_groups

  tent.restart(:loaded(samples.six()), 2)
  expect tent.seen().record.is_empty()
}

fn after(take tent: Tent, steps: [Step]) -> Tent {
  for step in steps { tent.play(step) }
  tent
}

test "there's no toss for a bottle with loaded scores, or with one person on the stage" {
  (source, seats) =
    each((Source.loaded(samples.six()), 4), (Source.invented(Recipe { seed: 5 }), 1))
  tent = after(Tent(source, 1), [:set_seats(seats), :go_to(:bottle), :toss_coins, :open_envelope])
  expect tent.seen().scene == :bottle(:waiting)
}

test "a bottle gets one toss, with coins of its own, and act V doesn't record it" {
  tossed = after(Tent(:invented(Recipe { seed: 5 }), 1), [:go_to(:trial), :toss_coins])
  tent = after(tossed, [:go_to(:bottle), :toss_coins])
  expect tent.seen().groups() != tossed.seen().groups()
  expect after(tent, [:toss_coins]) == tent and tent.seen().record == tossed.seen().record
}
