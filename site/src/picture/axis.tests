test "whole scores get a column each" {
  // The scores run from 4 to 21, which makes 18 columns that are 50 wide.
  line = Axis.for_scores([10, 21, 4], 952.0)
  expect line.x(4) == 51.0 and line.x(21) == 901.0 and line.x(4.5) == 76.0
  expect line.column_at(75.0) == 0 and line.column_at(77.0) == 1 and line.column_at(5.0) == -1
  expect line.ticks()[6] == Tick { x: 351.0, label: "10" }
}

test "a wide range, or a fine one, is labeled in round numbers" {
  wide = Axis.for_scores([-310, 0, 1190, 75], 520.0)
  expect wide.ticks().map(it => it.label) == ["-250", "0", "250", "500", "750", "1000"]
  fine = Axis.for_scores([0.21, 0.25, 0.4, 0.3], 520.0)
  expect fine.ticks().map(it => it.label) == ["0.25", "0.3", "0.35", "0.4"]
}

test "every score has a column" (a: crowd.Score, b: crowd.Score, c: crowd.Score) {
  line = Axis.for_scores([a, b, c], 520.0)
  expect [a, b, c].all(it => 0 <= line.column_of(it) < line.columns)
  expect line.columns <= 38
}
