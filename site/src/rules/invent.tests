test "without luck, everyone has their usual count on both days" (seed: Int) {
  people = invent(Recipe { seed, size: 12, luck: 0 }).people
  expect people.all(it => it.earlier == it.later and it.usual == it.earlier)
}

test "nobody in the largest crowd shares a name, or has a negative count" {
  people = invent(Recipe { seed: 1, size: crowd.max_people, luck: 100 }).people
  expect Set.of(people.map(it => it.name)).size == crowd.max_people
  expect people.all(it => it.earlier >= 0 and it.later >= 0)
}

fn from_typical(score: Score) -> F64 { F64(score.to_int(:down)) - typical_count }

test "neither day is better, and luck is as large a share as was asked for" {
  luck: Percent = each(20, 60, 100)
  var people = List<Person>()
  for seed in 0..10 {
    people.append(invent(Recipe { seed, size: 500, luck }).people)
  }

  drift = people.sum(it => from_typical(it.later) - from_typical(it.earlier)) / F64(people.size)
  expect drift.abs() < 0.25

  shared = people.sum(it => from_typical(it.earlier) * from_typical(it.later))
  whole = people.sum(it => from_typical(it.earlier).powi(2))
  expect (1.0 - shared / whole - F64(luck) / 100.0).abs() < 0.05
}
