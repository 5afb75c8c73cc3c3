import ./examples { Headings, Title, Writing, guess_and_read, quoted, saved, summary, written }
import ./problem { Problem }
import ./separator { find_separator }

// Who is loaded and who is left out, with the lines counted from below the first `skipped`. It's
// none if the sheet is refused.
fn outcome(text: Str, skipped: Int = 0) -> (Text, Text, List<Text>, List<Int>)? {
  reading = guess_and_read(text) catch _ { return none }
  people = reading.crowd.people.map(it => {
    name = it.name.strip_prefix("Row ")?.to_int().map(line => "Row {line - skipped}") else it.name
    "{name} {it.earlier} {it.later}"
  })

  left_out = reading.left_out.map(it => it.0 - skipped)
  (reading.crowd.earlier_name, reading.crowd.later_name, people, left_out)
}

// A score that's none is written as "absent".
test "a title of one cell never changes who is loaded, or their scores" (
  scores: [((u8, Writing)?, (u8, Writing)); 4],
  headings: Headings,
  has_names: Bool,
  indent: u8,
  padding: u8,
) {
  separator = each(",", ";", "\t", "|")
  ending = each("\n", "\r\n", "\r")
  name = if has_names { "Al|" } else { "" }
  rows = scores.map(((a, b)) => {
    "{name}{a.map(it => written(it.0, it.1).0) else "absent"}|{written(b.0, b.1).0}"
  })

  top = if has_names { headings.text } else { headings.text.cut('|').1 else "" }
  bare = "{top}{rows.join("\n")}".replace("|", separator).replace("\n", ending)

  // If the separator is guessed wrongly, a title needs quotation marks to be one cell either way.
  is_misread = "{Char(find_separator(bare))}" != separator
  for title in Title.all {
    line = if is_misread {
      quoted(title.text)
    } else {
      separator.repeat(indent % 2) + saved(title.text, separator) + separator.repeat(padding % 5)
    }

    expect outcome("{line}{ending}{bare}", skipped: title.text.lines().size) == outcome(bare)
  }
}

test "rows of scores aren't taken for titles because a later note has another separator" {
  note = each("missed 3; 5; 7", "3|5|7")
  expect summary("Name,A,B,Note\nAl,1,2,\nBo,3,4,\nCy,5,6,{note}") == "A/B: Al 1 2; Bo 3 4; Cy 5 6"
}

test "headings aren't taken for a title because every note has another separator" {
  note = each("q; 2", "a|1|b|c|d", "Q1; 2; 5 and 6; see me; soon")
  expect summary("A,B,Note\n10,4,{note}\n9,8,{note}") == "A/B: Row 2 10 4; Row 3 9 8"
}

test "a title's commas don't cut a sheet that has no readable scores" {
  text = "Biology, Year 9, Set 2, Spring term\nabsent;0\n1,250;3,5\n1,500;4,5"
  expect guess_and_read(text.replace(";", each(";", "|"))) fails Problem.too_few
}
