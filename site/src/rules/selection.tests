// Each pair is a person's badness and ticket.
fn line_up(people: [(Int, Int)]) -> List<Candidate> {
  List.filled_by(people.size, id => Candidate { id, badness: people[id].0, ticket: people[id].1 })
}

const five = line_up([(7, 4), (9, 5), (7, 1), (2, 2), (7, 3)])

test "the raffle gives the last seats to the lowest tickets" {
  picked = pick_worst(five, 3, :raffle)
  expect ids(picked.stage) == [1, 2, 4]
  expect ids(picked.tied) == [2, 4, 0]
}

test "a tie can be kept together, on the stage or off it" {
  expect ids(pick_worst(five, 2, :all_up).stage) == [1, 2, 4, 0]
  expect ids(pick_worst(five, 3, :all_down).stage) == [1]
}

test "equal cases who all fit, or all miss out, aren't a tie" {
  expect pick_worst(five, each(0, 1, 4, 5), each(TieRule.all)).tied.is_empty()
}

test "a crowd that's all alike is one tie" {
  alike = line_up([(3, 2), (3, 3), (3, 1)])
  expect pick_worst(alike, 1, :all_up).stage.size == 3
  expect pick_worst(alike, 2, :all_down).stage.is_empty()
}

test "matches a count of who is ahead of each person" (
  levels: List<u8>,
  wanted: u8,
  rule: TieRule,
) {
  people = line_up(List.filled_by(levels.size, i => (Int(levels[i] % 4), -i)))
  seats = wanted % (people.size + 1)
  stage = pick_worst(people, seats, rule).stage
  for person in people {
    worse = people.count(it => it.badness > person.badness)
    equal = people.filter(it => it.badness == person.badness)
    ahead = match rule {
      :raffle => worse + equal.count(it => it.ticket < person.ticket)
      :all_up => worse
      :all_down => worse + equal.size - 1
    }

    expect stage.has(person) == (ahead < seats)
  }
}
