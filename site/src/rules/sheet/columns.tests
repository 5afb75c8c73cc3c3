import ../crowd
import ./examples { Between, guess_and_read, mark, summary }
import ./reading { read }
import ./sheet { parse }

test "bare pairs of numbers are enough" {
  expect summary("1,2\n3,400") == "Round 1/Round 2: Row 1 1 2; Row 2 3 400"
}

// What a sheet has to the left of its two rounds.
table Margin | heading: Str | cells: Str {
  nothing    | ""           | ""
  name       | "Name|"      | "Al|"
  id         | "Id|Name|"   | "101|Al|"
  indent     | "|Name|"     | "|Al|"
}

test "names to the right of the rounds aren't guessed" {
  expect summary("May,June,Name\n3.5,4,Al\n-1,0,Bo") == "May/June: Row 2 3.5 4; Row 3 -1 0"
}

test "names are found between an id and the rounds, though results follow them" {
  expect summary("Id,Name,Before,After,Result\n101,Al,4,9,improved\n102,Bo,5,3,worse")
    == "Before/After: Al 4 9; Bo 5 3"
}

test "nothing that's written after the first round has a say in anyone's name" (
  scores: [(u8, u8); 3],
  margin: Margin,
  has_ids: Bool,
  is_between: Bool,
) {
  (id_heading, id) = if has_ids { ("No|", "7|") } else { ("", "") }
  top = id_heading
    + margin.heading
    + (if is_between { "May|Result|June" } else { "May|June|Result" })
  rows = scores.map(((a, b)) => {
    verdict = if b > a { "improved" } else { "worse" }
    id + margin.cells + (if is_between { "{a}|{verdict}|{b}" } else { "{a}|{b}|{verdict}" })
  })

  people = guess_and_read("{top}\n{rows.join("\n")}".replace("|", ",")).crowd.people
  expect people.map(it => it.name).join(" ")
    == (if margin == :nothing { "Row 2 Row 3 Row 4" } else { "Al Al Al" })
}

table Sum    | text: Str {
  average    | "Average"
  mean       | "mean"
  median     | "MEDIAN"
  total      | "Total"
  change     | "change"
  difference | "Difference"
}

test "the sums that a mark book adds, in rows or in columns, change nobody's name or scores" (
  scores: [(u8, u8); 3],
  margin: Margin,
  between: Between,
  has_years: Bool,
  sum_columns: List<Sum>,
  sum_rows: List<(Sum, u8, [u16; 3], u8)>,
) {
  top = margin.heading + (if has_years { "2025|2026" } else { "May|June" })
  rows = scores.map(((a, b)) => "{margin.cells}{a}|{b}")
  bare = guess_and_read("{top}\n{rows.join("\n")}".replace("|", mark(between))).crowd

  var lines = rows.map(it => it + "|7".repeat(sum_columns.size))
  for (sum, place, figures, indent) in sum_rows {
    if sum is :change | :difference { continue }
    line = "{"|".repeat(indent % 3)}{sum.text}|{figures.map(it => "{it % 4000}").join("|")}"
    lines.insert(place % (lines.size + 1), line)
  }

  lines.insert(0, top + sum_columns.map(it => "|{it.text}").join(""))
  full = guess_and_read(lines.join("\n").replace("|", mark(between))).crowd
  expect (full.earlier_name, full.later_name) == (bare.earlier_name, bare.later_name)
  for round in crowd.Round.all { expect full.scores(round) == bare.scores(round) }
  expect full.people.all(it => (it.name == "Al") == (margin != :nothing))
}

test "a column of sums is a round if there's no other, or if the teacher chooses it" {
  (headings, rounds) = each(
    ("Name,May,Total,Change", "May/Total"),
    ("Name,Mean,Median,Difference", "Mean/Median"),
    ("Name,May,Total,June", "May/June"),
    ("Name,May,June,Total 2", "June/Total 2"),
    ("Name,1,2,Change", "1/2"),
    ("Total,May,June,July", "June/July"),
  )
  text = "{headings}\nAl,1,2,3\nBo,4,5,6"
  expect summary(text).starts_with("{rounds}: Al ")
  chosen = Columns { has_headings: true, earlier: 1, later: 3 }
  expect read(parse(text), chosen, "", :low).crowd.scores(:later) == [3, 6]
}

test "a column of sums is passed over under a title too" {
  expect summary("Class 7B\nName,May,June,Total\nAl,1,2,3\nBo,4,5,9").ends_with(": Al 1 2; Bo 4 5")
}
