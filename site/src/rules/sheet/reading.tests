import ./examples { guess_and_read, summary }
import ./sheet { parse }

test "a missing score leaves its row out, and is never taken for a zero" {
  reading = guess_and_read("Al,absent,2\nBo,3,4\n\nCy,5,\nDi,7,8\nEd,9")
  expect reading.crowd.people.map(it => it.name) == ["Bo", "Di"]
  expect reading.left_out == [(1, :unreadable), (4, :unreadable), (6, :unreadable)]
}

test "only a whole first cell makes a row a summary" {
  reading = guess_and_read("Mean Joe,1,2,\n,total,3,4\nAl,5,6,average\nChange,7,8,\nMedian,,")
  expect reading.crowd.people.map(it => it.name) == ["Mean Joe", "Al", "Change"]
  expect reading.left_out == [(2, :summary), (5, :summary)]
}

test "headings that are alike or very long give way to plain ones" {
  headings = each("Score,Score", "May,Reaction time after lunch")
  expect summary("{headings}\n1,2\n3,4").starts_with("Round 1/Round 2: Row 2 1 2")
}

test "a sheet that can't make a show says why" {
  expect guess_and_read(each("", "1\n2\n3")) fails Problem.one_column
  expect guess_and_read(each("May,June\n1,2", "a,b\nc,d")) fails Problem.too_few
  expect guess_and_read("1,2\n".repeat(500)).crowd.people.size == 500
  expect guess_and_read("1,2\n".repeat(501)) fails Problem.too_many(501)
  expect guess_and_read("1,2\n\"3,4") fails Problem.bad_quotes(2)
  expect read(parse("1,2\n3,4"), Columns { earlier: 1 }, "", :low) fails Problem.same_column
}
