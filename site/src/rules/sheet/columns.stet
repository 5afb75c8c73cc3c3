// Guessing which of a sheet's columns hold the names and the two rounds.
import ./rows { is_one_of }
import ./sheet { Sheet }

// What a mark book calls the columns that it works out from the scores.
const derived_words = rows.summary_words + ["change", "difference"]

// Which column holds what, counting from 0.
pub data Columns {
  has_headings: Bool = false,
  name: Size? = none,
  earlier: Size = 0,
  later: Size = 1,
}

// The rounds are taken to be the last two columns of numbers, since a first one is often an id.
// Totals and the like are passed over, for as long as two other columns remain.
pub fn guess_columns(sheet: Sheet) -> Columns {
  // Names are on show while a round is sealed, and what's written after a score may be about it.
  claim if result.name is some(column) { column < result.earlier and column < result.later }

  top = sheet.rows.first() else return Columns {}

  // Summaries have no say, but the top row may be headings whatever it begins with.
  bare = sheet.with_rows([top] + sheet.rows[1..].filter(it => not it.is_summary()))
  all = sheet.columns()
  numeric = all.filter(column => is_numeric(bare, column))
  var rounds = copy numeric
  for i, column in reverse numeric {
    if rounds.size > 2 and is_derived(bare, column) { _ = rounds.remove(i) }
  }

  [.., earlier, later] = rounds else return Columns {}
  name = all.first_where(column => {
    column < min(earlier, later)
      and not numeric.has(column)
      and bare.rows.any(it => it.has_words(column))
  })

  has_titles = top.has_words(earlier) and top.score(later) is none
  has_years = is_headed_by_year(bare, earlier) and is_headed_by_year(bare, later)
  has_sums =
    not top.is_summary() and numeric.any(column => is_one_of(derived_words, top.cell(column)))
  Columns { has_headings: has_titles or has_years or has_sums, name, earlier, later }
}

// The headings may not be the top row, so any cell above the column's first number counts.
fn is_derived(sheet: Sheet, column: Size) -> Bool {
  start = sheet.rows.find_where(it => it.score(column) is not none) else return false
  sheet.rows[..start].any(it => is_one_of(derived_words, it.cell(column)))
}

// Whether the top cell could be a year, and isn't within a factor of two of any score below it.
internal fn is_headed_by_year(sheet: Sheet, column: Size) -> Bool {
  year = sheet.rows.first()?.cell(column).to_int() else return false
  1900 <= year <= 2100
    and not sheet.rows[1..].any(it => it.score(column) is some(score) and 1000 < score < 4000)
}

// A few cells may say "absent", and one may be a heading.
fn is_numeric(sheet: Sheet, column: Size) -> Bool {
  numbers = sheet.rows.count(it => it.score(column) is not none)
  numbers > 0 and numbers >= sheet.rows.count(it => it.has_words(column)) - 1
}
