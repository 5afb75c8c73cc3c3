import ../crowd { Amount }
import ./examples { Between, Writing, guess_and_read, mark, summary, written }
import ./sheet { parse }

test "a title, a footnote or a row that stops short isn't taken for a split score" {
  text = each(
    "Class 7B, biology\nName,May,June\nAl,1,2\nBo,3,4",
    "Name,May,June\nAl,1,2\nBo,3,4\nCy, Di, Ed, and Flo were away",
    "Name,May,June,Note\nAl,1,2\nBo,3,4,late",
    "Cy,5\nAl,1,2\nBo,3,4",
    "Cy,absent\nAl,1,2\nBo,3,4",
  )
  expect summary(text).ends_with(": Al 1 2; Bo 3 4")
}

test "a title with commas in it, or an absent pupil, doesn't let cut scores through" {
  cut = "Al,3,5,4\nBo,9,8,5\nCy,6,7,5"
  expect guess_and_read(
    "Biology, Year 9, Set 2, Spring term\nName,A,B\n{cut}"
  ) fails Problem.extra_commas(3, 2)
  expect guess_and_read("Name,A,B\nZed,absent,absent,ill\n{cut}") fails Problem.extra_commas(3, 1)
}

table Remark | text: Str {
  title      | "Year 9 science"
  long_title | "Biology, Year 9, Set 2, Spring term"
  absent     | "Zed,absent,absent"
  ill        | "Zed,absent,absent,ill"
  no_scores  | "Zed,,"
}

test "whatever is written around the headings, a sheet is refused just if its scores are cut" (
  above: List<Remark>,
  below: List<Remark>,
  has_years: Bool,
  is_cut: [Bool; 3],
) {
  headings: Text = if has_years { "Name,2025,2026" } else { "Name,A,B" }
  remarks = (above.map(it => "{it.text}\n").join(""), below.map(it => "{it.text}\n").join(""))
  rows = is_cut.map(it => if it { "Al,3,5,4" } else { "Al,3.5,4" })
  problem = extra_commas(parse("{remarks.0}{headings}\n{remarks.1}{rows.join("\n")}"))
  expect (problem is not none) == is_cut.has(true)
}

test "however scores are written, whoever is loaded has the ones that were meant" (
  numbers: [u8; 4],
  ways: [Writing; 4],
  between: Between,
  has_headings: Bool,
) {
  cells = List.filled_by(4, i => written(numbers[i], ways[i]))
  headings = if has_headings { "Name|May|June\n" } else { "" }
  text = "{headings}Al|{cells[0].0}|{cells[1].0}\nBo|{cells[2].0}|{cells[3].0}\nCy|1|2\nDi|3|4"
  reading = guess_and_read(text.replace("|", mark(between))) catch _ {
    // It's refused only if commas are doing two jobs.
    expect between is :comma | :comma_and_space and ways.any(it => it is not (:whole | :point))
    return
  }

  for person in reading.crowd.people {
    meant: (Amount, Amount) = match person.name {
      "Al" => (cells[0].1, cells[1].1)
      "Bo" => (cells[2].1, cells[3].1)
      "Cy" => (1, 2)
      else => (3, 4)
    }

    expect person.earlier == meant.0 and person.later == meant.1
  }
}
