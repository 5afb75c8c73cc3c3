import ./crowd { Round }
import ./samples
import ./show { Step }

test "medicine takes 5 from each drinker, down to 0, and water takes nothing" {
  without: List<Score> = [12, 3, 5, 9, 0]
  expect Bottle { contents: :real, without }.counts([0, 1, 2, 4]) == [7, 0, 0, 9, 0]
  expect Bottle { contents: :water, without }.counts([0, 1, 2, 4]) == without
}

test "without luck, Trial day has everyone's usual count" (seed: Int, run: u8) {
  recipe = Recipe { seed, size: 12, luck: 0 }
  town = invent.invent(recipe)
  expect fill(town, recipe, run).without == town.scores(:earlier)
}

test "in one town, half of the bottles are real, whatever the last one was" {
  recipe = Recipe { seed: 3, size: 2 }
  town = invent.invent(recipe)
  held = List.filled_by(2000, run => fill(town, recipe, run).contents)
  expect 920 < held.count(it => it == :real) < 1080
  expect 920 < List.filled_by(1999, i => held[i] == held[i + 1]).count(it => it) < 1080
}

// How far each count is from that person's usual one.
fn luck_in(town: Crowd, day: [Score]) -> List<F64> {
  List.filled_by(day.size, id => F64((day[id] - (town.people[id].usual else 0)).to_int(:down)))
}

fn mean_product(a: [F64], b: [F64]) -> F64 {
  List.filled_by(a.size, i => a[i] * b[i]).sum() / F64(a.size)
}

test "each Trial day has as much luck as Monday, and shares none with any other day" {
  recipe = Recipe { seed: 3, size: 500, luck: each(20, 60, 100) }
  town = invent.invent(recipe)
  var days = Round.all.map(it => luck_in(town, town.scores(it)))
  variance = 4.5 * 4.5 * F64(recipe.luck) / 100.0
  for run in 0..4 {
    day = luck_in(town, fill(town, recipe, run).without)
    expect (day.sum() / 500.0).abs() < 0.15 * variance.sqrt()
    expect 0.8 < mean_product(day, day) / variance < 1.2
    expect days.all(other => mean_product(day, other).abs() < 0.15 * variance)
    days.push(day)
  }
}

test "two shows that differ in what the bottle holds differ only in the drinkers' opened counts" {
  without: List<Score> = [3, 8, 3, 14, 12, 6]
  (real, water) = (Bottle { contents: :real, without }, Bottle { contents: :water, without })
  var show = Show(samples.six(), each(1..5)).after(:set_seats(4))
  for step in [Step.go_to(:bottle), Step.toss_coins] {
    show.apply(step)
    expect real.seen_in(show) == water.seen_in(show)
  }

  // The pairs are 0 and 2, who would both have 3, and then 4 and 3.
  treated = show.groups_in(0).treated
  first_pair: List<Score> = if treated.has(0) { [0, 8, 3] } else { [3, 8, 0] }
  second_pair: List<Score> = if treated.has(3) { [9, 12, 6] } else { [14, 7, 6] }
  for step in [Step.open_envelope, Step.repeat_trial] {
    show.apply(step)
    expect water.seen_in(show) == show.with_later("Trial day", without)
    expect real.seen_in(show) == show.with_later("Trial day", first_pair + second_pair)
  }
}
