// The rows of a sheet, and the scores in their cells.
import csv
import ../crowd { Amount, Score }

// What a mark book calls the rows that it works out from the scores.
internal const summary_words: List<Text> = ["average", "mean", "median", "total"]

// `cells` are trimmed. `written` has them as they came, with any line break at either end.
internal data Row { line: Size, cells: List<Text>, written: List<Text> }

// Returns the rows that aren't blank, as far as any line that can't be read, and that line.
internal fn read_rows(
  text: Str,
  separator: csv.Separator,
  quotes: csv.QuoteMode,
  first_line: Size = 1,
) -> (List<Row>, Size?) {
  repaired = csv.repair(text, separator, csv.Leniency { quotes })
  var reader = csv.reader(repaired, separator), rows = List<Row>()
  loop {
    next = next_row(edit reader, first_line) catch error {
      return (rows, first_line + error.line - 1)
    }

    rows.push(next else return (rows, none))
  }
}

// Skips blank rows. The reader's text begins on line `first_line` of the sheet.
internal fn next_row(edit reader: csv.Reader, first_line: Size = 1) -> Row? {
  while reader.next() {
    cells: List<Text> = reader.row.map(it => it.trim())
    row = Row { line: first_line + reader.line - 1, cells, written: reader.row }
    if row.filled() > 0 { return row }
  }

  none
}

// A row may leave off its last cells.
internal fn Row.cell(self, column: Size) -> Str { @cells.get(column) else "" }

internal fn Row.score(self, column: Size) -> Score? { read_score(@cell(column)) }

internal fn Row.last_line(self) -> Size { @line + @written.join("").bytes.count(it => it == '\n') }

internal fn Row.filled(self) -> Size { @cells.count(it => not it.is_empty()) }

internal fn Row.has_words(self, column: Size) -> Bool {
  not @cell(column).is_empty() and @score(column) is none
}

internal fn Row.score_count(self) -> Size { @cells.count(it => read_score(it) is not none) }

// Before the columns are known, there are three tests for a row of scores, each stricter than the
// one before. This one only shows that a separator parts numbers, so even 1,250 counts, though it
// can't be read as a score.
internal fn Row.has_two_numbers(self) -> Bool {
  @cells.count(it => read_score(it.replace(",", ".")) is not none) >= 2
}

// This one is for putting semicolons ahead of commas, where a cell like 1,250 is no evidence: its
// comma may be the separator.
internal fn Row.has_two_scores(self) -> Bool { @score_count() >= 2 }

// This one is for asking whether a pupil would be lost or misread. A summary is left out anyway.
internal fn Row.could_be_person(self) -> Bool { @has_two_scores() and not @is_summary() }

internal fn Row.is_summary(self) -> Bool {
  @cells.first_where(it => not it.is_empty()) is some(label) and is_one_of(summary_words, label)
}

internal fn is_one_of(words: [Text], cell: Str) -> Bool {
  words.any(it => cell.equals_no_case_ascii(it))
}

// Accepts a percent sign and a decimal comma, and rounds to a Score's six places.
internal fn read_score(cell: Str) -> Score? {
  written = (cell.strip_suffix("%") else cell).trim()
  if could_be_thousands(written) { return none }
  number = written.replace(",", ".")
  Score.of(Amount.read(number) else try Amount.from_float(try number.to_float(), :half_up))
}

// "1,250" is a different number in different countries, so it's better left out than guessed.
fn could_be_thousands(number: Str) -> Bool {
  (whole, some(fraction)) = number.cut(',') else return false
  fraction.size == 3 and whole.to_int() != 0
}
