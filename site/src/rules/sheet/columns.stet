// Guessing which of a sheet's columns hold the names and the two rounds.
import ./headings { is_derived, is_top_row_headings }
import ./sheet { Sheet }

// Which column holds what, counting from 0.
pub data Columns {
  has_headings: Bool = false,
  name: Size? = none,
  earlier: Size = 0,
  later: Size = 1,
}

// The rounds are taken to be the last two columns of numbers, since a first one is often an id.
// Totals and the like are passed over, for as long as two other columns remain.
pub fn guess_columns(sheet: Sheet) -> Columns {
  // Names are on show while a round is sealed, and what's written after a score may be about it.
  claim if result.name is some(column) { column < result.earlier and column < result.later }

  top = sheet.rows.first() else return Columns {}

  // Summaries have no say, but the top row may be headings whatever it begins with.
  bare = sheet.with_rows([top] + sheet.rows[1..].filter(it => not it.is_summary()))
  all = sheet.columns()
  numeric = all.filter(column => is_numeric(bare, column))
  var rounds = copy numeric
  for i, column in reverse numeric {
    if rounds.size > 2 and is_derived(bare, column) { _ = rounds.remove(i) }
  }

  [.., earlier, later] = rounds else return Columns {}
  name = all.first_where(column => {
    column < min(earlier, later)
      and not numeric.has(column)
      and bare.rows.any(it => it.has_words(column))
  })

  Columns { has_headings: is_top_row_headings(bare, numeric, earlier, later), name, earlier, later }
}

// A few cells may say "absent", and one may be a heading.
fn is_numeric(sheet: Sheet, column: Size) -> Bool {
  numbers = sheet.rows.count(it => it.score(column) is not none)
  numbers > 0 and numbers >= sheet.rows.count(it => it.has_words(column)) - 1
}
