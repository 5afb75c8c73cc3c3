import ../crowd
import ./examples { guess_and_read }

test "a sheet has the same people under any two years as it has with no headings" (
  scores: [(u8, u8); 3],
  years: (u8, u8),
  has_names: Bool,
) {
  name = if has_names { "Al," } else { "" }
  body = scores.map(((a, b)) => "{name}{a},{b}").join("\n")
  first = 1950 + Int(years.0 % 100)
  headed = guess_and_read("{name}{first},{first + 1 + years.1 % 50}\n{body}").crowd
  bare = guess_and_read(body).crowd
  expect headed.earlier_name == "{first}"
  for round in crowd.Round.all { expect headed.scores(round) == bare.scores(round) }
}

test "scores that only look like years aren't headings" {
  expect guess_and_read("Al,1990,2010\nBo,2400,2350\nCy,1600,1700").crowd.people.size == 3
}
