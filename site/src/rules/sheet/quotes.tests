import ./examples { Between, guess_and_read, mark, quoted, summary }
import ./problem { Problem }

test "a quoted cell may have a line break, a comma and a number" {
  expect summary("Name,A,B,Note\nAl,10,4,\"Missed questions 3, 5, 7\nResit\"\nBo,9,8,\nCy,6,7,")
    == "A/B: Al 10 4; Bo 9 8; Cy 6 7"
  expect summary("Name,\"Quiz 1\nJan 5, 2027\",\"Quiz 2\nJan 12, 2027\"\nAl,10,4\nBo,9,8\nCy,6,7")
    == "Quiz 1\nJan 5, 2027/Quiz 2\nJan 12, 2027: Al 10 4; Bo 9 8; Cy 6 7"
}

table Passage | text: Str {
  words       | "came late,\nleft early"
  list        | "Missed questions 3, 5, 7\nResit"
  tight_list  | "3,5,7\nResit"
  date        | "Resit\nJan 5, 2027"
  dates       | "Away Jan 5, 2027\nBack Jan 12, 2027\n"
  semicolons  | "Missed 3; 5; 7\nResit"
  quotation   | "Said \"no\", 3\ntimes"
}

// A score that's none is left blank.
test "whatever cells of several lines a spreadsheet saves, they change nobody's scores" (
  rows: [(u8?, u8, Passage?); 4],
  heading: Passage,
  ending: Bool,
) {
  separator = each(",", ";", "\t")
  sheets = [false, true].map(has_passages => {
    top = if has_passages { quoted(heading.text) } else { "Note" }
    lines = rows.map(((a, b, passage)) => {
      note = if has_passages { passage.map(it => quoted(it.text)) else "" } else { "" }
      "Al|{a.map(it => "{it}") else ""}|{b}|{note}"
    })

    all: List<Text> = ["Name|A|B|{top}"] + lines + ["Bo|1|2|", "Cy|3|4|"]
    guess_and_read(all.join(if ending { "\r\n" } else { "\n" }).replace("|", separator))
  })

  expect sheets[1].crowd == sheets[0].crowd and sheets[1].left_out.size == sheets[0].left_out.size
}

test "a note is refused if a later line of it reads just like a row of scores" {
  expect guess_and_read(
    "Al,10,4,\"Resit\nMissed questions 3, 5, 7\"\nBo,9,8,\nCy,6,7,"
  ) fails Problem.bad_quotes(1)
}

test "someone between two ditto marks isn't lost without a word" {
  text = each(
    "Al\t1\t2\tlate\nBo\t3\t4\t\"\nCy\t5\t6\t\"\nDi\t7\t8\t",
    "Al,late,1,2\nBo,\",3,4\nCy,\",5,6\nDi,,7,8",
  )
  expect guess_and_read(text) fails Problem.bad_quotes(2)
}

test "two ditto marks are refused at the first of them" {
  text = "Name,A,B,Note\nAl,1,2,late\nBo,3,4,\"\nCy,2,2,\"\nDi,5,6,\nEd,7,8,"
  expect guess_and_read(text.replace("\n", each("\n", "\r\n", "\r"))) fails Problem.bad_quotes(3)
}

test "an absent pupil between two ditto marks isn't lost without a word" {
  expect guess_and_read(
    "Name,A,B,Note\nAl,1,2,late\nBo,3,4,\"\nCy,absent,absent,\"\nDi,5,6,"
  ) fails Problem.bad_quotes(3)
}

test "a row doesn't take a score from the last of the rows that stray marks join to it" {
  text = each("Al,1,\"ill,2\nBo,absent,grew 2\",3", "Al,absent,\",absent\nBo,2,\",3")
  expect guess_and_read("{text}\nCy,4,,5\nDi,6,,7") fails Problem.bad_quotes(1)
}

// Each row has a name and two scores, and a note in `column`. Two of the notes are stray marks.
test "stray quotation marks that would swallow a row of scores are refused, in any column" (
  scores: [(u8?, u8?); 4],
  are_dittos: Bool,
  has_ids: Bool,
) {
  separator = each(",", ";", "\t")
  column = each(0..4)
  last = each(1..4)
  lines = List.filled_by(4, i => {
    var cells: List<Text> = [
      "Al",
      scores[i].0.map(it => "{it}") else "absent",
      scores[i].1.map(it => "{it}") else "absent",
    ]
    (opening, closing) = if are_dittos { ("\"", "\"") } else { ("\"ill", "grew 2\"") }
    cells.insert(column, if i == 0 { opening } else if i == last { closing } else { "" })
    (if has_ids { "10{i}|" } else { "" }) + cells.join("|")
  })

  var intact: List<Text> = ["Bo", "1", "2"]
  intact.insert(column, "")
  more = "\n{if has_ids { "200|" } else { "" }}{intact.join("|")}".repeat(2)
  text = (lines.join("\n") + more).replace("|", separator)

  // With words at both marks, a last row's scores could be those of a first row with a long note.
  has_scores = scores.map(it => it.0 is not none and it.1 is not none)
  is_swallowed = if column == 3 {
    has_scores[1..=last].has(true)
  } else if are_dittos {
    has_scores[..=last].has(true)
  } else {
    has_scores[..last].has(true)
  }

  if is_swallowed { expect guess_and_read(text) fails Problem.bad_quotes(1) }
}

table Note | text: Str {
  blank    | ""
  word     | "late"
  ditto    | "\""
  opening  | "\"ill"
  inches   | "grew 2\""
  two_rows | "\"came late,\nleft early\""
}

test "whatever their notes say, everyone is either loaded or named as left out" (
  notes: [Note; 5],
  between: Between,
  is_note_first: Bool,
) {
  rows = notes.map(it => if is_note_first { "Al|{it.text}|1|2" } else { "Al|1|2|{it.text}" })
  text = rows.join("\n").replace("|", mark(between))
  reading = guess_and_read(text) catch _ {
    expect notes.any(it => it is :ditto | :opening)
      or (between == :comma_and_space and notes.has(:two_rows))
    return
  }

  expect reading.crowd.people.size + reading.left_out.size == notes.size
}
