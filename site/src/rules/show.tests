import ./samples

fn after(steps: [Step], worst: End = :high) -> Show {
  var show = Show(samples.six(worst), 1)
  for step in steps { show.apply(step) }
  show
}

fn on_stage(show: Show) -> List<Size> { selection.ids(show.selection().stage) }

test "the worst cases are at whichever end the crowd says" {
  expect on_stage(after([:set_seats(2)])) == [0, 2]
  expect on_stage(after([:set_seats(2)], worst: :low)) == [1, 5]
}

test "reversing time picks afresh from the later round, until the act ends" {
  var show = after([:set_seats(2), :go_to(:backward), :reverse_time])
  expect on_stage(show) == [3, 2]
  show.apply(each(Step.reverse_time, Step.go_to(:trial)))
  expect on_stage(show) == [0, 2]
}

test "skipping the first act fills the stage" { expect on_stage(after([:go_to(:trick)])) == [0, 2] }

test "the envelope can't be opened before the coins are tossed" {
  expect after([:go_to(:trial), :open_envelope, :repeat_trial]).is_sealed()
  expect not after([:go_to(:trial), :toss_coins, :open_envelope]).is_sealed()
}

test "a change of seats calls off the trial, but the same seats don't" {
  var show = after([:set_seats(4), :go_to(:trial), :toss_coins, :open_envelope, :set_seats(4)])
  expect show.groups() is not none
  show.apply(each(Step.set_seats(5), Step.settle_ties(:all_up)))
  expect show.groups() is none and show.is_sealed()
}

test "the raffle favors nobody for their place in the list" {
  var wins = [0; 3]
  for seed in 0..900 {
    var show = Show(samples.crowd_of([(5, 1), (5, 2), (5, 3)]), seed)
    show.apply(:set_seats(1))
    wins[on_stage(show)[0]] += 1
  }

  expect wins.all(count => 250 < count < 350)
}
