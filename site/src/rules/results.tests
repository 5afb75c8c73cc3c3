import ./samples
import ./show { Step }

test "a fall is a gain where high scores are worst" {
  expect outcome(samples.six(), [0, 2, 4], :earlier)
    == Outcome { size: 3, before: 17.3, after: 15, gain: 2.3, improved: 1 }
}

test "a rise is a gain where low scores are worst" {
  expect outcome(samples.six(:low), [1, 5, 3], :earlier)
    == Outcome { size: 3, before: 7, after: 11.7, gain: 4.7, improved: 2 }
}

test "backward, the later round is the before" {
  var show = Show(samples.six(), 1)
  show.apply(:set_seats(2))
  expect of_stage(show, :later)
    == Outcome { size: 2, before: 19.5, after: 13.5, gain: 6, improved: 2 }
}

test "the cure's advantage is its group's gain less the other's" {
  show = Show(samples.six(), 1)
  expect compare(show, Groups { treated: [0, 3], untreated: [2] })?.advantage == -0.5
  expect compare(show, Groups { treated: [0] }) is none
}

test "scores that lie close together get more decimal places" {
  expect places(samples.six()) == 1
  expect places(samples.crowd_of([(0.21, 0.25), (0.4, 0.3)])) == 3
  expect places(samples.crowd_of([(3, 3), (3, 3)])) == 1
}

test "the earlier round gets the places that its scores need, up to three, and the later has no say" {
  scores: List<Score> = [1, 1.5, 1.25, 1.125, 1.0625]
  expect scores.map(it => places(samples.crowd_of([(it, 0.000001), (90, 0.000002)])))
    == [1, 1, 2, 3, 3]
}

test "the best cases include all who tie, but nobody from the stage" {
  var show = Show(samples.crowd_of([(9, 0), (1, 0), (5, 0), (1, 0)]), 1)
  show.apply(:set_seats(1))
  expect best_cases(show).sorted() == [1, 3]
  show.apply(:set_seats(3))
  expect best_cases(show).size == 1
}

test "the usual average is that of the people on stage" {
  var people = samples.six()
  for id in people.ids() {
    people.people[id].usual = if id == 0 { 16 } else { 11 }
  }

  var show = Show(people, 1)
  expect usual_on_stage(show) is none
  show.apply(:set_seats(2))
  expect usual_on_stage(show) == 13.5
}

test "repeated trials begin with the class's own, and reach each gap that the pairs allow" {
  // The pairs gain 8 and 2, and then 3 and 1, so the gap is (±6 ± 2) / 2.
  var show = Show(samples.crowd_of([(20, 12), (10, 7), (19, 17), (9, 8), (1, 50)]), each(1..4))
  for step in [Step.set_seats(4), Step.go_to(:trial), Step.toss_coins] { show.apply(step) }
  gaps = repeat_trial(show)
  expect gaps.size == 200 and gaps[0] == of_trial(show)?.advantage
  expect Set.of(gaps) == Set<Amount>.of([-4, -2, 2, 4])
}

test with_true_sign {
  0.2, 250_000, 1     => 0.2
  0.1, 0, 36          => 0
  0, 160_000, 2       => 0.08
  0.1, -1_000_000, 42 => -0.02
  0, 1, 500           => 0.000001
}

test "the largest groups can be compared on the largest changes" {
  people = samples.crowd_of(List<(Score, Score)>.filled(500, (1_000_000_000, -1_000_000_000)))
  show = Show(people, 1).after(:set_seats(500))
  expect compare(show, show.groups_in(0))?.advantage == 0
  expect count_as_far_ahead(show) == 200
}

test "rounding moves an average by at most a hundredth of the crowd's range" (
  base: i32,
  offsets: List<u8>,
  zeros: u8,
) {
  step = Int(10).pow(zeros % 7)
  units = [Int(base), Int(base)] + offsets[..min(offsets.size, 20)].map(it => base + step * it)
  pairs: List<(Score, Score)> = units.map(it => (Amount.units(it), Amount.units(it)))
  people = samples.crowd_of(pairs)
  shown = outcome(people, people.ids(), :earlier) else panic("there are people")

  // An Amount can't be closer than half a millionth.
  range = max((units.max() else 0) - base, 50)
  expect 100 * (shown.before.units * units.size - units.sum()).abs() <= range * units.size
}

type Move = toss | open | other(Step)

test "the record matches the notes of a student who watches the show" (
  moves: List<Move>,
  seed: Int,
) {
  people = samples.crowd_of([(20, 12), (17, 9), (17, 18), (17, 21), (15, 15), (7, 5)])
  var show = Show(people, seed).after(:go_to(:trial)), notes = List<TossResult>()
  for move in moves {
    step: Step = match move {
      :toss => :toss_coins
      :open => :open_envelope
      :other(:set_seats(seats)) => :set_seats(seats % 7)
      :other(other) => other
    }

    show.apply(step)
    if show.act() == :trial and show.groups() is some(groups) {
      if step == :toss_coins {
        size = groups.treated.size + groups.untreated.size
        notes.push(TossResult { number: notes.size + 1, people: size, gap: none })
      }

      if not show.is_sealed() { notes[notes.size - 1].gap = of_trial(show)?.advantage }
    }

    expect of_tosses(show) == notes
  }
}

test "a split is as far ahead by the exact scores, even where the gaps are rounded alike" {
  // The pairs' gains differ by 2 and by 0.000002, so there are four gaps, which round to two.
  people = samples.crowd_of([(20, 17), (19, 18), (10, 8.999998), (9, 8)])
  show = Show(people, each(1..9)).after(:set_seats(4))
  best_first: List<List<Size>> = [[0, 2], [0, 3], [1, 2], [1, 3]]
  ranks = show.splits().filter_map(it => best_first.find(it.treated))
  expect Set.of(repeat_trial(show)) == Set<Amount>.of([-1, 1])
  expect as_far_ahead(show) == ranks.map(it => it <= ranks[0])
}

test "uneven groups are compared by their averages, and not by their totals" {
  // Al and Bo each gain 8, and Cy gains 1, so whichever group has Cy is behind.
  show = Show(samples.crowd_of([(20, 12), (20, 12), (10, 9)]), each(1..9)).after(:set_seats(3))
  has_cy = show.splits().map(it => it.treated.has(2))
  expect as_far_ahead(show) == has_cy.map(it => has_cy[0] or not it)
}

test "a bottle's toss isn't on the record" {
  show = Show(samples.six(), 0).after(:go_to(:bottle)).after(:toss_coins)
  expect show.groups() is not none and of_tosses(show).is_empty()
}
