// Telling stray quotation marks from those around a real cell of several lines.
import csv
import ./rows { Row, read_score }

// Two stray quotation marks make one cell of all that's between them. A real note may have line
// breaks, commas and numbers too, but ignoring its marks doesn't turn up another row of scores.
// `scored` has the columns in which the sheet has numbers.
internal fn has_swallowed_rows(row: Row, separator: csv.Separator, scored: [Size]) -> Bool {
  // An old Mac ends its lines with a lone carriage return.
  written = row.written.map(it => it.replace("\r", "\n"))
  suspects = written.filter(it => it.has('\n') and it.has(separator))
  if suspects.any(it => separator == '\t' or is_between_dittos(it, separator)) { return true }
  pieces = suspects.flat_map(it => unquoted(it, separator).flatten())
  if not pieces.any(it => read_score(it) is not none) { return false }

  counts = unquoted(written.join("{Char(separator)}"), separator)
    .map(cells => scored.count(column => read_score(cells.get(column) else "") is not none))

  // The scores that come before the opening mark are the row's own.
  opening = written.find_where(it => it.has('\n')) else panic("a cell has a line break")
  own = scored.count(column => column < opening and row.score(column) is not none)
  counts[0] > max(own, 1) or counts[1..].any(it => it >= 2)
}

// A ditto mark is a cell by itself, so a separator or the line's end comes straight after it.
fn is_between_dittos(cell: Str, separator: csv.Separator) -> Bool {
  cell[0] == separator or (cell.lines()[0].is_empty() and cell[cell.size - 1] == separator)
}

// The cells that each line would have, if quotation marks meant nothing.
fn unquoted(text: Str, separator: csv.Separator) -> List<List<Text>> {
  text.lines().map(line => line.split(separator).list().map(it => Text(it.trim())))
}
