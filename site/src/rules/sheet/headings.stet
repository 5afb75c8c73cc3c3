// Finding a sheet's headings, which is done in two ways.
//
// The guess at the columns has found the rounds, and asks only about the top row, since that's what
// the teacher can tick or untick. The check for cut scores can't trust any column, because a cut
// score moves the cells after it. It also has to hold whatever the teacher ticks, and wherever the
// headings are, so it gathers every row that might be them.
import ./rows { Row, is_one_of }
import ./sheet { Sheet }

// What a mark book calls the columns that it works out from the scores.
const derived_words = rows.summary_words + ["change", "difference"]

// `numeric` has all the columns of numbers, of which `earlier` and `later` are the rounds.
internal fn is_top_row_headings(sheet: Sheet, numeric: [Size], earlier: Size, later: Size) -> Bool {
  top = sheet.rows.first() else return false
  has_words = top.has_words(earlier) and top.score(later) is none
  has_years = is_headed_by_year(sheet, earlier) and is_headed_by_year(sheet, later)
  has_sums =
    not top.is_summary() and numeric.any(column => is_one_of(derived_words, top.cell(column)))
  has_words or has_years or has_sums
}

// The rows above the first person that have no score, and reach over that person's first two.
internal fn possible_headings(sheet: Sheet) -> List<Row> {
  start = sheet.rows.find_where(it => it.could_be_person()) else return []
  first_score = sheet.rows[start].cells.find_where(it => rows.read_score(it) is not none)
    else panic("a person has scores")
  var headings = sheet.rows[..start].filter(
    it => it.score_count() == 0 and it.filled() > 1 and it.cells.size >= first_score + 2
  )

  // That person may really be a row of years, under a title that its commas have parted. With
  // nothing above it, such a row is measured like any other.
  if not headings.is_empty() and is_headed_by_years(sheet.with_rows(sheet.rows[start..])) {
    headings.push(sheet.rows[start])
  }

  headings
}

// Whether a column is headed Total, Change or the like. The headings may not be the top row, so any
// cell above the column's first number counts.
internal fn is_derived(sheet: Sheet, column: Size) -> Bool {
  start = sheet.rows.find_where(it => it.score(column) is not none) else return false
  sheet.rows[..start].any(it => is_one_of(derived_words, it.cell(column)))
}

fn is_headed_by_years(sheet: Sheet) -> Bool {
  sheet.columns().count(it => is_headed_by_year(sheet, it)) >= 2
}

// Whether the top cell could be a year, and isn't within a factor of two of any score below it.
fn is_headed_by_year(sheet: Sheet, column: Size) -> Bool {
  year = sheet.rows.first()?.cell(column).to_int() else return false
  1900 <= year <= 2100
    and not sheet.rows[1..].any(it => it.score(column) is some(score) and 1000 < score < 4000)
}
