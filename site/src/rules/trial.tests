test "each pair of neighbors is parted by its own coin" {
  groups = split([7, 3, 9, 1, 4], [true, false, false])
  expect groups == Groups { treated: [7, 1], untreated: [3, 9, 4] }
}

test "the case that's left over can land in either group" {
  expect split([5], [true]) == Groups { treated: [5] }
  expect split([5], [false]) == Groups { untreated: [5] }
  expect split([], []) == Groups {}
}

test "every split of five cases is about as likely as any other" {
  var times_seen = Map<List<Size>, Int>()
  for run in 0..4000 {
    times_seen.get_or_insert(split([0, 1, 2, 3, 4], toss_coins(3, 11, run)).treated, 0) += 1
  }

  // Each of the 8 is expected 500 times, with a standard deviation of 21.
  expect times_seen.size == 8
  expect times_seen.all((_, times) => 430 < times < 570)
}
