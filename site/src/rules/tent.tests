import ./samples

// Nothing is sealed in the fourth act, which has the luck slider.
fn at_the_trick(take source: Source) -> Tent {
  var tent = Tent(source, 1)
  tent.play(:go_to(:trick))
  tent
}

test "the luck slider leaves a teacher's scores alone, though a crowd was invented before them" {
  var tent = at_the_trick(:invented(Recipe { seed: 5 }))
  tent.restart(:loaded(samples.six()), 2)
  tent.play(:go_to(:trick))
  tent.set_luck(0)
  expect tent.seen().crowd == samples.six() and tent.luck() is none
}

test "the luck slider invents the same people again, and keeps the show's place" {
  var tent = at_the_trick(:invented(Recipe { seed: 5, size: 20 }))
  tent.set_luck(10)
  expect tent.seen().crowd == invent.invent(Recipe { seed: 5, size: 20, luck: 10 })
  expect tent.seen().scene == :trick and tent.seen().seats == 5
}
