import ../crowd { Amount }
import ./columns { Columns }
import ./examples { Headings, Title, saved, summary, written }
import ./reading { read }
import ./sheet { parse }

test "names and headings are found, whatever separates them" {
  text = each(
    "Name,May,June\nAl,3.5,4\nBo,-1,0",
    "Name\tMay\tJune\r\nAl\t3,5\t4\r\n\t\t\r\nBo\t-1\t0\r\n",
    "Name;May;June\nAl; 3,5 ;4%\n\nBo;-1;0",
    "Id,Name,May,June\n101,\"Al\",3.5,4\n102,Bo,-1,0",
  )
  expect summary(text) == "May/June: Al 3.5 4; Bo -1 0"
}

test "a pasted name may have a comma in it" {
  expect summary("Lee, Al\t1\t2\nRay, Bo\t3\t4") == "Round 1/Round 2: Lee, Al 1 2; Ray, Bo 3 4"
}

test "commas in the headings don't get a semicolon sheet cut at its decimal commas" {
  expect summary("Time 1, s;Time 2, s\n3,5;4,5\n6,5;7,5\n1,5;2,5")
    == "Time 1, s/Time 2, s: Row 2 3.5 4.5; Row 3 6.5 7.5; Row 4 1.5 2.5"
  expect summary(
    "Name, first;Time 1, s;Time 2, s\nLee, Al;3,5;4,5\nFox, Bo;6,5;7,5\nDay, Cy;1,5;2,5"
  ) == "Time 1, s/Time 2, s: Lee, Al 3.5 4.5; Fox, Bo 6.5 7.5; Day, Cy 1.5 2.5"
}

test "a semicolon in a note doesn't part a comma sheet" {
  expect summary("Name,A,B,Note\nAl,10,4,late; ill\nBo,9,8,\nCy,6,7,")
    == "A/B: Al 10 4; Bo 9 8; Cy 6 7"
}

// A row that's none is someone who was absent.
test "a semicolon sheet with scores on half of its lines gives them, wherever else it has commas" (
  scores: [(u8, u8, Bool)?; 5],
  titles: [Title?; 2],
  headings: Headings,
  has_blank_lines: Bool,
) {
  (name, has_names) = each(("", false), ("Al;", true), ("Lee, Al;", true))
  var lines: List<Text> = titles.filter_map(it => it).map(it => saved(it.text, ";"))
  var meant = List<(Amount, Amount)>()
  top = if has_names { headings.text } else { headings.text.cut('|').1 else "" }
  if not top.is_empty() { lines.push(top.trim().replace("|", ";")) }
  for row in scores {
    if row is some((a, b, is_quoted)) {
      (first, second) =
        (written(a, if is_quoted { :quoted_comma } else { :comma }), written(b, :comma))
      lines.push("{name}{first.0};{second.0}")
      meant.push((first.1, second.1))
    } else {
      lines.push("{name}absent, ill;absent, ill")
    }
  }

  // With headings or without, three is half of the lines.
  if meant.size < 3 { return }
  sheet = parse(lines.join(if has_blank_lines { "\n;\n\n" } else { "\n" }))
  first_round = if has_names { 1 } else { 0 }
  columns = Columns {
    has_headings: not top.is_empty(),
    earlier: first_round,
    later: first_round + 1,
  }

  people = read(sheet, columns, "", :low).crowd.people
  expect people.map(it => (it.earlier.units, it.later.units))
    == meant.map(it => (it.0.units, it.1.units))
}
