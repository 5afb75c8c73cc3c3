// Telling stray quotation marks from those around a real cell of several lines.
import csv
import ./rows { Row, read_score }

// Two stray quotation marks make one cell of all that's between them. A real note may have line
// breaks, commas and numbers too, but ignoring its marks doesn't turn up another row of scores.
// `scored` has the columns in which the sheet has numbers.
internal fn has_swallowed_rows(row: Row, separator: csv.Separator, scored: [Size]) -> Bool {
  // An old Mac ends its lines with a lone carriage return.
  written = row.written.map(it => it.replace("\r", "\n"))
  suspects = written.filter(it => it.has('\n') and it.has(separator))
  if suspects.any(it => separator == '\t' or is_between_dittos(it, separator)) { return true }
  pieces = suspects.flat_map(it => unquoted(it, separator).flatten())
  if not pieces.any(it => read_score(it) is not none) { return false }

  // How many scores each of the row's lines would have, if the marks were ignored.
  counts = unquoted(written.join("{Char(separator)}"), separator)
    .map(cells => scored.count(column => read_score(cells.get(column) else "") is not none))

  // The first line begins with the row's own scores, so it counts only if the marks hide one too.
  opening = written.find_where(it => it.has('\n')) else panic("a cell has a line break")
  before_the_mark = scored.count(column => column < opening and row.score(column) is not none)
  hides_own_scores = counts[0] >= 2 and counts[0] > before_the_mark
  hides_another_row = counts[1..].any(it => it >= 2)
  hides_own_scores or hides_another_row
}

// A ditto mark is a cell by itself, so a separator or the line's end comes straight after it.
fn is_between_dittos(cell: Str, separator: csv.Separator) -> Bool {
  cell[0] == separator or (cell.lines()[0].is_empty() and cell[cell.size - 1] == separator)
}

// The cells that each line would have, if quotation marks meant nothing.
fn unquoted(text: Str, separator: csv.Separator) -> List<List<Text>> {
  text.lines().map(line => line.split(separator).list().map(it => Text(it.trim())))
}
