import ./samples

// A bare show of the six, with no tent to hide a sealed round.
fn show_after(steps: [Step], worst: End = :high) -> Show {
  var show = Show(samples.six(worst), 1)
  for step in steps { show.apply(step) }
  show
}

fn on_stage(show: Show) -> List<Size> { selection.ids(show.selection().stage) }

test "the worst cases are at whichever end the crowd says" {
  expect on_stage(show_after([:set_seats(2)])) == [0, 2]
  expect on_stage(show_after([:set_seats(2)], worst: :low)) == [1, 5]
}

test "reversing time picks afresh from the later round, until the act ends" {
  var show = show_after([:set_seats(2), :go_to(:backward), :reverse_time])
  expect on_stage(show) == [3, 2]
  show.apply(each(Step.reverse_time, Step.go_to(:trial)))
  expect on_stage(show) == [0, 2]
}

test "skipping the first act fills the stage" {
  expect on_stage(show_after([:go_to(:trick)])) == [0, 2]
}

test "the envelope can't be opened before the coins are tossed" {
  expect show_after([:go_to(:trial), :open_envelope, :repeat_trial]).is_sealed()
  expect not show_after([:go_to(:trial), :toss_coins, :open_envelope]).is_sealed()
}

test "a change of seats calls off the trial, but the same seats don't" {
  var show = show_after([:set_seats(4), :go_to(:trial), :toss_coins, :open_envelope, :set_seats(4)])
  expect show.groups() is not none
  show.apply(each(Step.set_seats(5), Step.settle_ties(:all_up)))
  expect show.groups() is none and show.is_sealed()
}

test "a show returns to an earlier toss with its groups, and keeps the later one on record" {
  first = show_after([:set_seats(6), :go_to(:trial), :toss_coins])
  var show = first.after(:set_seats(4)).after(:toss_coins)
  show.return_to(first.place())
  expect show.groups() == first.groups() and show.number_on_record == 1
  show.apply(:open_envelope)
  show.apply(:toss_coins)
  expect show.record.map(it => (it.id, it.seats, it.is_opened))
    == [(1, 6, true), (2, 4, false), (3, 6, false)]
}

test "the raffle favors nobody for their place in the list" {
  var wins = [0; 3]
  for seed in 0..900 {
    var show = Show(samples.crowd_of([(5, 1), (5, 2), (5, 3)]), seed)
    show.apply(:set_seats(1))
    wins[on_stage(show)[0]] += 1
  }

  expect wins.all(count => 250 < count < 350)
}

test "at any level of badness, neither group has more than one extra case" (
  levels: [(u8, u8); 9],
  seats: u8,
  worst: End,
  seed: Int,
  toss: u8,
) {
  one: Score = 1
  scores: List<(Score, Score)> = levels.map(((a, b)) => (one * (a % 5), one * b))
  var show = Show(samples.crowd_of(scores, worst), seed)
  show.apply(:set_seats(seats % 10))
  groups = show.groups_in(toss)
  for (level, _) in scores {
    as_bad = show.crowd.ids().filter(id => {
      if worst == :high { scores[id].0 >= level } else { scores[id].0 <= level }
    })

    treated = groups.treated.count(id => as_bad.has(id))
    expect (treated - groups.untreated.count(id => as_bad.has(id))).abs() <= 1
  }
}

test "from show to show, each of four tied people is as likely to be treated on the first toss" {
  var times_treated = [0; 4]
  for seed in 0..800 {
    var show = Show(samples.crowd_of([(5, 1), (5, 2), (5, 3), (5, 4)]), seed)
    for step in [Step.go_to(:trial), Step.toss_coins] { show.apply(step) }
    for id in show.groups_in(0).treated { times_treated[id] += 1 }
  }

  // Each is expected 200 times, with a standard deviation of 12.
  expect times_treated.all(count => 160 < count < 240)
}

test "the worse of a pair is treated in about half of all shows" {
  heads = List.filled_by(400, seed => seed).count(seed => {
    Show(samples.six(), seed).after(:set_seats(2)).groups_in(1).treated == [0]
  })

  expect 165 < heads < 235
}
