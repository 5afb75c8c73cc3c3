import ../crowd { Amount, Score }
import ./columns { Columns, guess_columns }
import ./commas { extra_commas }
import ./reading { Reading, read }
import ./rows { read_score }

fn guess_and_read(text: Str) -> Reading {
  sheet = parse(text)
  read(sheet, guess_columns(sheet), "points", :low)
}

fn summary(text: Str) -> Text {
  found = guess_and_read(text).crowd
  people = found.people.map(it => "{it.name} {crowd.plain(it.earlier)} {crowd.plain(it.later)}")
  "{found.earlier_name}/{found.later_name}: {people.join("; ")}"
}

test "names and headings are found, whatever separates them" {
  text = each(
    "Name,May,June\nAl,3.5,4\nBo,-1,0",
    "Name\tMay\tJune\r\nAl\t3,5\t4\r\n\t\t\r\nBo\t-1\t0\r\n",
    "Name;May;June\nAl; 3,5 ;4%\n\nBo;-1;0",
    "Id,Name,May,June\n101,\"Al\",3.5,4\n102,Bo,-1,0",
  )
  expect summary(text) == "May/June: Al 3.5 4; Bo -1 0"
}

test "names to the right of the rounds aren't guessed" {
  expect summary("May,June,Name\n3.5,4,Al\n-1,0,Bo") == "May/June: Row 2 3.5 4; Row 3 -1 0"
}

test "bare pairs of numbers are enough" {
  expect summary("1,2\n3,400") == "Round 1/Round 2: Row 1 1 2; Row 2 3 400"
}

test "headings that are alike or very long give way to plain ones" {
  headings = each("Score,Score", "May,Reaction time after lunch")
  expect summary("{headings}\n1,2\n3,4").starts_with("Round 1/Round 2: Row 2 1 2")
}

test "a pasted name may have a comma in it" {
  expect summary("Lee, Al\t1\t2\nRay, Bo\t3\t4") == "Round 1/Round 2: Lee, Al 1 2; Ray, Bo 3 4"
}

test "a missing score leaves its row out, and is never taken for a zero" {
  reading = guess_and_read("Al,absent,2\nBo,3,4\n\nCy,5,\nDi,7,8\nEd,9")
  expect reading.crowd.people.map(it => it.name) == ["Bo", "Di"]
  expect reading.left_out == [(1, :unreadable), (4, :unreadable), (6, :unreadable)]
}

test "a title, a footnote or a row that stops short isn't taken for a split score" {
  text = each(
    "Class 7B, biology\nName,May,June\nAl,1,2\nBo,3,4",
    "Name,May,June\nAl,1,2\nBo,3,4\nCy, Di, Ed, and Flo were away",
    "Name,May,June,Note\nAl,1,2\nBo,3,4,late",
    "Cy,5\nAl,1,2\nBo,3,4",
    "Cy,absent\nAl,1,2\nBo,3,4",
  )
  expect summary(text).ends_with(": Al 1 2; Bo 3 4")
}

test "someone between two ditto marks isn't lost without a word" {
  text = each(
    "Al\t1\t2\tlate\nBo\t3\t4\t\"\nCy\t5\t6\t\"\nDi\t7\t8\t",
    "Al,late,1,2\nBo,\",3,4\nCy,\",5,6\nDi,,7,8",
  )
  expect guess_and_read(text) fails Problem.bad_quotes(2)
}

test "a score is read only if it can mean just one number" {
  expect read_score("66.66666666667") == 66.666667
  expect read_score("0,125") == 0.125
  expect read_score(each("1,250", "1,2,3", "NaN", "inf", "1e10", "7/10", "%", "")) is none
}

test "a sheet that can't make a show says why" {
  expect guess_and_read(each("", "1\n2\n3")) fails Problem.one_column
  expect guess_and_read(each("May,June\n1,2", "a,b\nc,d")) fails Problem.too_few
  expect guess_and_read("1,2\n".repeat(500)).crowd.people.size == 500
  expect guess_and_read("1,2\n".repeat(501)) fails Problem.too_many(501)
  expect guess_and_read("1,2\n\"3,4") fails Problem.bad_quotes(2)
  expect read(parse("1,2\n3,4"), Columns { earlier: 1 }, "", :low) fails Problem.same_column
}

test "scores read back as they were written" (first: (Score, Score), more: List<(Score, Score)>) {
  pairs = [first, first] + more[..min(more.size, 20)]
  text = pairs.map(((a, b)) => "Al,{crowd.plain(a)},{b}").join("\n")
  expect guess_and_read(text).crowd.people.map(it => (it.earlier, it.later)) == pairs
}

type Writing = whole | point | comma | quoted_comma | thousands
type Between = comma | comma_and_space | semicolon | tab

// A cell as someone might write it, and the score that they'd mean.
fn written(number: u8, how: Writing) -> (Text, Amount) {
  whole = Amount.units(Int(number) * 1_000_000)
  match how {
    :whole => ("{number}", whole)
    :point => ("{number}.5", whole + 0.5)
    :comma => ("{number},5", whole + 0.5)
    :quoted_comma => ("\"{number},5\"", whole + 0.5)
    :thousands => ("1,{number.zero_pad(3)}", whole + 1000)
  }
}

table mark(between: Between) -> Str {
  :comma           => ","
  :comma_and_space => ", "
  :semicolon       => ";"
  :tab             => "\t"
}

test "however scores are written, whoever is loaded has the ones that were meant" (
  numbers: [u8; 4],
  ways: [Writing; 4],
  between: Between,
  has_headings: Bool,
) {
  cells = List.filled_by(4, i => written(numbers[i], ways[i]))
  headings = if has_headings { "Name|May|June\n" } else { "" }
  text = "{headings}Al|{cells[0].0}|{cells[1].0}\nBo|{cells[2].0}|{cells[3].0}\nCy|1|2\nDi|3|4"
  reading = guess_and_read(text.replace("|", mark(between))) catch _ {
    // It's refused only if commas are doing two jobs.
    expect between is :comma | :comma_and_space and ways.any(it => it is not (:whole | :point))
    return
  }

  for person in reading.crowd.people {
    meant: (Amount, Amount) = match person.name {
      "Al" => (cells[0].1, cells[1].1)
      "Bo" => (cells[2].1, cells[3].1)
      "Cy" => (1, 2)
      else => (3, 4)
    }

    expect person.earlier == meant.0 and person.later == meant.1
  }
}

table Note | text: Str {
  blank    | ""
  word     | "late"
  ditto    | "\""
  opening  | "\"ill"
  inches   | "grew 2\""
  two_rows | "\"came late,\nleft early\""
}

test "whatever their notes say, everyone is either loaded or named as left out" (
  notes: [Note; 5],
  between: Between,
  is_note_first: Bool,
) {
  rows = notes.map(it => if is_note_first { "Al|{it.text}|1|2" } else { "Al|1|2|{it.text}" })
  text = rows.join("\n").replace("|", mark(between))
  reading = guess_and_read(text) catch _ {
    expect notes.any(it => it is :ditto | :opening)
      or (between == :comma_and_space and notes.has(:two_rows))
    return
  }

  expect reading.crowd.people.size + reading.left_out.size == notes.size
}

test "a sheet has the same people under any two years as it has with no headings" (
  scores: [(u8, u8); 3],
  years: (u8, u8),
  has_names: Bool,
) {
  name = if has_names { "Al," } else { "" }
  body = scores.map(((a, b)) => "{name}{a},{b}").join("\n")
  first = 1950 + Int(years.0 % 100)
  headed = guess_and_read("{name}{first},{first + 1 + years.1 % 50}\n{body}").crowd
  bare = guess_and_read(body).crowd
  expect headed.earlier_name == "{first}"
  for round in crowd.Round.all { expect headed.scores(round) == bare.scores(round) }
}

test "scores that only look like years aren't headings" {
  expect guess_and_read("Al,1990,2010\nBo,2400,2350\nCy,1600,1700").crowd.people.size == 3
}

table Sum    | text: Str {
  average    | "Average"
  mean       | "mean"
  median     | "MEDIAN"
  total      | "Total"
  change     | "change"
  difference | "Difference"
}

// What a sheet has to the left of its two rounds.
table Margin | heading: Str | cells: Str {
  nothing    | ""           | ""
  name       | "Name|"      | "Al|"
  id         | "Id|Name|"   | "101|Al|"
  indent     | "|Name|"     | "|Al|"
}

test "the sums that a mark book adds, in rows or in columns, change nobody's name or scores" (
  scores: [(u8, u8); 3],
  margin: Margin,
  between: Between,
  has_years: Bool,
  sum_columns: List<Sum>,
  sum_rows: List<(Sum, u8, [u16; 3], u8)>,
) {
  top = margin.heading + (if has_years { "2025|2026" } else { "May|June" })
  rows = scores.map(((a, b)) => "{margin.cells}{a}|{b}")
  bare = guess_and_read("{top}\n{rows.join("\n")}".replace("|", mark(between))).crowd

  var lines = rows.map(it => it + "|7".repeat(sum_columns.size))
  for (sum, place, figures, indent) in sum_rows {
    if sum is :change | :difference { continue }
    line = "{"|".repeat(indent % 3)}{sum.text}|{figures.map(it => "{it % 4000}").join("|")}"
    lines.insert(place % (lines.size + 1), line)
  }

  lines.insert(0, top + sum_columns.map(it => "|{it.text}").join(""))
  full = guess_and_read(lines.join("\n").replace("|", mark(between))).crowd
  expect (full.earlier_name, full.later_name) == (bare.earlier_name, bare.later_name)
  for round in crowd.Round.all { expect full.scores(round) == bare.scores(round) }
  expect full.people.all(it => (it.name == "Al") == (margin != :nothing))
}

test "only a whole first cell makes a row a summary" {
  reading = guess_and_read("Mean Joe,1,2,\n,total,3,4\nAl,5,6,average\nChange,7,8,\nMedian,,")
  expect reading.crowd.people.map(it => it.name) == ["Mean Joe", "Al", "Change"]
  expect reading.left_out == [(2, :summary), (5, :summary)]
}

test "a column of sums is a round if there's no other, or if the teacher chooses it" {
  (headings, rounds) = each(
    ("Name,May,Total,Change", "May/Total"),
    ("Name,Mean,Median,Difference", "Mean/Median"),
    ("Name,May,Total,June", "May/June"),
    ("Name,May,June,Total 2", "June/Total 2"),
    ("Name,1,2,Change", "1/2"),
    ("Total,May,June,July", "June/July"),
  )
  text = "{headings}\nAl,1,2,3\nBo,4,5,6"
  expect summary(text).starts_with("{rounds}: Al ")
  chosen = Columns { has_headings: true, earlier: 1, later: 3 }
  expect read(parse(text), chosen, "", :low).crowd.scores(:later) == [3, 6]
}

test "a column of sums is passed over under a title too" {
  expect summary("Class 7B\nName,May,June,Total\nAl,1,2,3\nBo,4,5,9").ends_with(": Al 1 2; Bo 4 5")
}

test "a title with commas in it, or an absent pupil, doesn't let cut scores through" {
  cut = "Al,3,5,4\nBo,9,8,5\nCy,6,7,5"
  expect guess_and_read(
    "Biology, Year 9, Set 2, Spring term\nName,A,B\n{cut}"
  ) fails Problem.extra_commas(3, 2)
  expect guess_and_read("Name,A,B\nZed,absent,absent,ill\n{cut}") fails Problem.extra_commas(3, 1)
}

table Headings | text: Str {
  nothing      | ""
  words        | "Name|May|June\n"
  years        | "Name|2025|2026\n"
  units        | "Name, first|Time 1, s|Time 2, s\n"
}

table Title | text: Str {
  words     | "Year 9 science"
  year      | "2027"
  sum       | "Total"
  commas    | "Biology, Year 9, Set 2, Spring term"
  numbers   | "Sets 1, 2, 3"
  semicolon | "Year 9; set 2"
  bar       | "Year 9 | set 2"
  tab       | "Year 9\tset 2"
  quotation | "\"Hiccups\" in Year 9"
  two_lines | "Year 9\nSpring term"
}

// A cell as a spreadsheet saves it, though one that's typed may have bare quotation marks.
fn saved(cell: Str, separator: Str) -> Text {
  if cell.contains(separator) or cell.has('\n') { quoted(cell) } else { cell }
}

fn quoted(cell: Str) -> Text { "\"{cell.replace("\"", "\"\"")}\"" }

// Who is loaded and who is left out, with the lines counted from below the first `skipped`. It's
// none if the sheet is refused.
fn outcome(text: Str, skipped: Int = 0) -> (Text, Text, List<Text>, List<Int>)? {
  reading = guess_and_read(text) catch _ { return none }
  people = reading.crowd.people.map(it => {
    name = it.name.strip_prefix("Row ")?.to_int().map(line => "Row {line - skipped}") else it.name
    "{name} {it.earlier} {it.later}"
  })

  left_out = reading.left_out.map(it => it.0 - skipped)
  (reading.crowd.earlier_name, reading.crowd.later_name, people, left_out)
}

// A score that's none is written as "absent".
test "a title of one cell never changes who is loaded, or their scores" (
  scores: [((u8, Writing)?, (u8, Writing)); 4],
  headings: Headings,
  has_names: Bool,
  indent: u8,
  padding: u8,
) {
  separator = each(",", ";", "\t", "|")
  ending = each("\n", "\r\n", "\r")
  name = if has_names { "Al|" } else { "" }
  rows = scores.map(((a, b)) => {
    "{name}{a.map(it => written(it.0, it.1).0) else "absent"}|{written(b.0, b.1).0}"
  })

  top = if has_names { headings.text } else { headings.text.cut('|').1 else "" }
  bare = "{top}{rows.join("\n")}".replace("|", separator).replace("\n", ending)

  // If the separator is guessed wrongly, a title needs quotation marks to be one cell either way.
  is_misread = "{Char(find_separator(bare))}" != separator
  for title in Title.all {
    line = if is_misread {
      quoted(title.text)
    } else {
      separator.repeat(indent % 2) + saved(title.text, separator) + separator.repeat(padding % 5)
    }

    expect outcome("{line}{ending}{bare}", skipped: title.text.lines().size) == outcome(bare)
  }
}

test "rows of scores aren't taken for titles because a later note has another separator" {
  note = each("missed 3; 5; 7", "3|5|7")
  expect summary("Name,A,B,Note\nAl,1,2,\nBo,3,4,\nCy,5,6,{note}") == "A/B: Al 1 2; Bo 3 4; Cy 5 6"
}

test "headings aren't taken for a title because every note has another separator" {
  note = each("q; 2", "a|1|b|c|d", "Q1; 2; 5 and 6; see me; soon")
  expect summary("A,B,Note\n10,4,{note}\n9,8,{note}") == "A/B: Row 2 10 4; Row 3 9 8"
}

test "a title's commas don't cut a sheet that has no readable scores" {
  text = "Biology, Year 9, Set 2, Spring term\nabsent;0\n1,250;3,5\n1,500;4,5"
  expect guess_and_read(text.replace(";", each(";", "|"))) fails Problem.too_few
}

table Remark | text: Str {
  title      | "Year 9 science"
  long_title | "Biology, Year 9, Set 2, Spring term"
  absent     | "Zed,absent,absent"
  ill        | "Zed,absent,absent,ill"
  no_scores  | "Zed,,"
}

test "whatever is written around the headings, a sheet is refused just if its scores are cut" (
  above: List<Remark>,
  below: List<Remark>,
  has_years: Bool,
  is_cut: [Bool; 3],
) {
  headings: Text = if has_years { "Name,2025,2026" } else { "Name,A,B" }
  remarks = (above.map(it => "{it.text}\n").join(""), below.map(it => "{it.text}\n").join(""))
  rows = is_cut.map(it => if it { "Al,3,5,4" } else { "Al,3.5,4" })
  problem = extra_commas(parse("{remarks.0}{headings}\n{remarks.1}{rows.join("\n")}"))
  expect (problem is not none) == is_cut.has(true)
}

test "commas in the headings don't get a semicolon sheet cut at its decimal commas" {
  expect summary("Time 1, s;Time 2, s\n3,5;4,5\n6,5;7,5\n1,5;2,5")
    == "Time 1, s/Time 2, s: Row 2 3.5 4.5; Row 3 6.5 7.5; Row 4 1.5 2.5"
  expect summary(
    "Name, first;Time 1, s;Time 2, s\nLee, Al;3,5;4,5\nFox, Bo;6,5;7,5\nDay, Cy;1,5;2,5"
  ) == "Time 1, s/Time 2, s: Lee, Al 3.5 4.5; Fox, Bo 6.5 7.5; Day, Cy 1.5 2.5"
}

test "a semicolon in a note doesn't part a comma sheet" {
  expect summary("Name,A,B,Note\nAl,10,4,late; ill\nBo,9,8,\nCy,6,7,")
    == "A/B: Al 10 4; Bo 9 8; Cy 6 7"
}

// A row that's none is someone who was absent.
test "a semicolon sheet with scores on half of its lines gives them, wherever else it has commas" (
  scores: [(u8, u8, Bool)?; 5],
  titles: [Title?; 2],
  headings: Headings,
  has_blank_lines: Bool,
) {
  (name, has_names) = each(("", false), ("Al;", true), ("Lee, Al;", true))
  var lines: List<Text> = titles.filter_map(it => it).map(it => saved(it.text, ";"))
  var meant = List<(Amount, Amount)>()
  top = if has_names { headings.text } else { headings.text.cut('|').1 else "" }
  if not top.is_empty() { lines.push(top.trim().replace("|", ";")) }
  for row in scores {
    if row is some((a, b, is_quoted)) {
      (first, second) =
        (written(a, if is_quoted { :quoted_comma } else { :comma }), written(b, :comma))
      lines.push("{name}{first.0};{second.0}")
      meant.push((first.1, second.1))
    } else {
      lines.push("{name}absent, ill;absent, ill")
    }
  }

  // With headings or without, three is half of the lines.
  if meant.size < 3 { return }
  sheet = parse(lines.join(if has_blank_lines { "\n;\n\n" } else { "\n" }))
  first_round = if has_names { 1 } else { 0 }
  columns = Columns {
    has_headings: not top.is_empty(),
    earlier: first_round,
    later: first_round + 1,
  }

  people = read(sheet, columns, "", :low).crowd.people
  expect people.map(it => (it.earlier.units, it.later.units))
    == meant.map(it => (it.0.units, it.1.units))
}

test "names are found between an id and the rounds, though results follow them" {
  expect summary("Id,Name,Before,After,Result\n101,Al,4,9,improved\n102,Bo,5,3,worse")
    == "Before/After: Al 4 9; Bo 5 3"
}

test "nothing that's written after the first round has a say in anyone's name" (
  scores: [(u8, u8); 3],
  margin: Margin,
  has_ids: Bool,
  is_between: Bool,
) {
  (id_heading, id) = if has_ids { ("No|", "7|") } else { ("", "") }
  top = id_heading
    + margin.heading
    + (if is_between { "May|Result|June" } else { "May|June|Result" })
  rows = scores.map(((a, b)) => {
    verdict = if b > a { "improved" } else { "worse" }
    id + margin.cells + (if is_between { "{a}|{verdict}|{b}" } else { "{a}|{b}|{verdict}" })
  })

  people = guess_and_read("{top}\n{rows.join("\n")}".replace("|", ",")).crowd.people
  expect people.map(it => it.name).join(" ")
    == (if margin == :nothing { "Row 2 Row 3 Row 4" } else { "Al Al Al" })
}

test "a quoted cell may have a line break, a comma and a number" {
  expect summary("Name,A,B,Note\nAl,10,4,\"Missed questions 3, 5, 7\nResit\"\nBo,9,8,\nCy,6,7,")
    == "A/B: Al 10 4; Bo 9 8; Cy 6 7"
  expect summary("Name,\"Quiz 1\nJan 5, 2027\",\"Quiz 2\nJan 12, 2027\"\nAl,10,4\nBo,9,8\nCy,6,7")
    == "Quiz 1\nJan 5, 2027/Quiz 2\nJan 12, 2027: Al 10 4; Bo 9 8; Cy 6 7"
}

test "two ditto marks are refused at the first of them" {
  text = "Name,A,B,Note\nAl,1,2,late\nBo,3,4,\"\nCy,2,2,\"\nDi,5,6,\nEd,7,8,"
  expect guess_and_read(text.replace("\n", each("\n", "\r\n", "\r"))) fails Problem.bad_quotes(3)
}

test "a row doesn't take a score from the last of the rows that stray marks join to it" {
  text = each("Al,1,\"ill,2\nBo,absent,grew 2\",3", "Al,absent,\",absent\nBo,2,\",3")
  expect guess_and_read("{text}\nCy,4,,5\nDi,6,,7") fails Problem.bad_quotes(1)
}

test "an absent pupil between two ditto marks isn't lost without a word" {
  expect guess_and_read(
    "Name,A,B,Note\nAl,1,2,late\nBo,3,4,\"\nCy,absent,absent,\"\nDi,5,6,"
  ) fails Problem.bad_quotes(3)
}

test "a note is refused if a later line of it reads just like a row of scores" {
  expect guess_and_read(
    "Al,10,4,\"Resit\nMissed questions 3, 5, 7\"\nBo,9,8,\nCy,6,7,"
  ) fails Problem.bad_quotes(1)
}

table Passage | text: Str {
  words       | "came late,\nleft early"
  list        | "Missed questions 3, 5, 7\nResit"
  tight_list  | "3,5,7\nResit"
  date        | "Resit\nJan 5, 2027"
  dates       | "Away Jan 5, 2027\nBack Jan 12, 2027\n"
  semicolons  | "Missed 3; 5; 7\nResit"
  quotation   | "Said \"no\", 3\ntimes"
}

// A score that's none is left blank.
test "whatever cells of several lines a spreadsheet saves, they change nobody's scores" (
  rows: [(u8?, u8, Passage?); 4],
  heading: Passage,
  ending: Bool,
) {
  separator = each(",", ";", "\t")
  sheets = [false, true].map(has_passages => {
    top = if has_passages { quoted(heading.text) } else { "Note" }
    lines = rows.map(((a, b, passage)) => {
      note = if has_passages { passage.map(it => quoted(it.text)) else "" } else { "" }
      "Al|{a.map(it => "{it}") else ""}|{b}|{note}"
    })

    all: List<Text> = ["Name|A|B|{top}"] + lines + ["Bo|1|2|", "Cy|3|4|"]
    guess_and_read(all.join(if ending { "\r\n" } else { "\n" }).replace("|", separator))
  })

  expect sheets[1].crowd == sheets[0].crowd and sheets[1].left_out.size == sheets[0].left_out.size
}

// Each row has a name and two scores, and a note in `column`. Two of the notes are stray marks.
test "stray quotation marks that would swallow a row of scores are refused, in any column" (
  scores: [(u8?, u8?); 4],
  are_dittos: Bool,
  has_ids: Bool,
) {
  separator = each(",", ";", "\t")
  column = each(0..4)
  last = each(1..4)
  lines = List.filled_by(4, i => {
    var cells: List<Text> = [
      "Al",
      scores[i].0.map(it => "{it}") else "absent",
      scores[i].1.map(it => "{it}") else "absent",
    ]
    (opening, closing) = if are_dittos { ("\"", "\"") } else { ("\"ill", "grew 2\"") }
    cells.insert(column, if i == 0 { opening } else if i == last { closing } else { "" })
    (if has_ids { "10{i}|" } else { "" }) + cells.join("|")
  })

  var intact: List<Text> = ["Bo", "1", "2"]
  intact.insert(column, "")
  more = "\n{if has_ids { "200|" } else { "" }}{intact.join("|")}".repeat(2)
  text = (lines.join("\n") + more).replace("|", separator)

  // With words at both marks, a last row's scores could be those of a first row with a long note.
  has_scores = scores.map(it => it.0 is not none and it.1 is not none)
  is_swallowed = if column == 3 {
    has_scores[1..=last].has(true)
  } else if are_dittos {
    has_scores[..=last].has(true)
  } else {
    has_scores[..last].has(true)
  }

  if is_swallowed { expect guess_and_read(text) fails Problem.bad_quotes(1) }
}
