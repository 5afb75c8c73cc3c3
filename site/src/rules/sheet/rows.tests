import ./examples { guess_and_read }

test "a score is read only if it can mean just one number" {
  expect read_score("66.66666666667") == 66.666667
  expect read_score("0,125") == 0.125
  expect read_score(each("1,250", "1,2,3", "NaN", "inf", "1e10", "7/10", "%", "")) is none
}

test "scores read back as they were written" (first: (Score, Score), more: List<(Score, Score)>) {
  pairs = [first, first] + more[..min(more.size, 20)]
  text = pairs.map(((a, b)) => "Al,{crowd.plain(a)},{b}").join("\n")
  expect guess_and_read(text).crowd.people.map(it => (it.earlier, it.later)) == pairs
}
