// Reading a teacher's scores, as they come from a spreadsheet or a CSV file.
import csv
import ../crowd { Amount, Crowd, End, Person, Score }
import ./problem { Problem }
import ./quotes { has_swallowed_rows }
import ./rows { Row, is_one_of, read_rows, read_score }
import ./separator { find_separator }
import ./titles { cut_titles }

const max_title_length = 24

// What a mark book calls the columns that it works out from the scores.
const derived_words = rows.summary_words + ["change", "difference"]

// `rows` has every row below the titles that isn't blank.
pub type Sheet { pub readonly title_lines: List<Size>, rows: List<Row>, separator: csv.Separator }

// Which column holds what, counting from 0.
pub data Columns {
  has_headings: Bool = false,
  name: Size? = none,
  earlier: Size = 0,
  later: Size = 1,
}

// Why a row isn't a person.
pub table Omission | reason: Str {
  unreadable       | "for want of two plain numbers"
  summary          | "as a summary of other rows"
}

// What became of one row, under the teacher's choice of columns.
pub data Entry { line: Size, taken: Taken }
pub type Taken = person(Person) | left_out(Omission)

fn Entry.person(self) -> Person? {
  if @taken is :person(person) { person } else { none }
}

fn Entry.omission(self) -> (Size, Omission)? {
  if @taken is :left_out(why) { (@line, why) } else { none }
}

// `left_out` has the line number of each row that's left out, and why.
pub data Reading { crowd: Crowd, left_out: List<(Size, Omission)> }

pub fn parse(text: Str) -> Sheet {
  separator = find_separator(text)
  parts = cut_titles(text, separator)
  (rows, unread_line) = read_rows(parts.below, separator, :allow_bare, parts.first_line)
  sheet = Sheet { title_lines: parts.titles.map(it => it.line), rows, separator }
  scored = sheet.columns().filter(column => rows.any(it => it.score(column) is not none))
  for row in parts.titles + rows {
    if has_swallowed_rows(row, separator, scored) { fail Problem.bad_quotes(row.line) }
  }

  if unread_line is some(line) { fail Problem.bad_quotes(line) }
  sheet
}

pub fn Sheet.width(self) -> Size { @rows.map(it => it.cells.size).max() else 0 }

fn Sheet.columns(self) -> List<Size> { List.filled_by(@width(), column => column) }

// A sheet is still the same one if it has kept its top row, or half of its rows.
pub fn Sheet.is_edit_of(self, earlier: Sheet) -> Bool {
  top = earlier.rows.first() else return false
  kept = Set.of(@rows.map(it => it.cells))
  @rows.first()?.cells == top.cells
    or 2 * earlier.rows.count(it => kept.has(it.cells)) >= earlier.rows.size
}

// Returns none if the sheet has no headings, or this column's is blank.
pub fn Sheet.heading(self, column: Size, has_headings: Bool) -> Text? {
  text = (try @rows.first()).cell(column)
  if has_headings and not text.is_empty() { text } else { none }
}

// The rounds are taken to be the last two columns of numbers, since a first one is often an id.
// Totals and the like are passed over, for as long as two other columns remain.
pub fn Sheet.guess_columns(self) -> Columns {
  // Names are on show while a round is sealed, and what's written after a score may be about it.
  claim if result.name is some(column) { column < result.earlier and column < result.later }

  top = @rows.first() else return Columns {}

  // Summaries have no say, but the top row may be headings whatever it begins with.
  bare = Sheet { ..self, rows: [top] + @rows[1..].filter(it => not it.is_summary()) }
  all = @columns()
  numeric = all.filter(column => bare.is_numeric(column))
  var rounds = copy numeric
  for i, column in reverse numeric {
    if rounds.size > 2 and bare.is_derived(column) { _ = rounds.remove(i) }
  }

  [.., earlier, later] = rounds else return Columns {}
  name = all.first_where(column => {
    column < min(earlier, later)
      and not numeric.has(column)
      and bare.rows.any(it => it.has_words(column))
  })

  has_titles = top.has_words(earlier) and top.score(later) is none
  has_years = bare.is_headed_by_year(earlier) and bare.is_headed_by_year(later)
  has_sums =
    not top.is_summary() and numeric.any(column => is_one_of(derived_words, top.cell(column)))
  Columns { has_headings: has_titles or has_years or has_sums, name, earlier, later }
}

// The headings may not be the top row, so any cell above the column's first number counts.
fn Sheet.is_derived(self, column: Size) -> Bool {
  start = @rows.find_where(it => it.score(column) is not none) else return false
  @rows[..start].any(it => is_one_of(derived_words, it.cell(column)))
}

// Whether the top cell could be a year, and isn't within a factor of two of any score below it.
fn Sheet.is_headed_by_year(self, column: Size) -> Bool {
  year = @rows.first()?.cell(column).to_int() else return false
  1900 <= year <= 2100
    and not @rows[1..].any(it => it.score(column) is some(score) and 1000 < score < 4000)
}

fn Sheet.is_headed_by_years(self) -> Bool { @columns().count(it => @is_headed_by_year(it)) >= 2 }

// A few cells may say "absent", and one may be a heading.
fn Sheet.is_numeric(self, column: Size) -> Bool {
  numbers = @rows.count(it => it.score(column) is not none)
  numbers > 0 and numbers >= @rows.count(it => it.has_words(column)) - 1
}

// This is what the preview lists.
pub fn Sheet.entries(self, columns: Columns) -> List<Entry> {
  // Every row below the headings is there, in the sheet's order.
  spec skipped = if columns.has_headings and not @rows.is_empty() { 1 } else { 0 }
  claim result.size == @rows.size - skipped
  claim every i, entry in result { entry.line == @rows[i + skipped].line }

  body = @rows[if columns.has_headings and not @rows.is_empty() { 1 } else { 0 }..]
  body.map(it => Entry { line: it.line, taken: take_row(it, columns) })
}

pub fn Sheet.read(self, columns: Columns, unit: Str, worst: End) -> Reading {
  // The crowd is just the people that the preview lists, with the same names and scores, in order.
  claim if succeeds {
    result.crowd.people == @entries(columns)
      .filter_map(it => if it.taken is :person(person) { some(person) } else { none })
  }

  if @width() < 2 { fail Problem.one_column }
  if @extra_commas() is some(problem) { fail problem }
  if columns.earlier == columns.later { fail Problem.same_column }

  entries = @entries(columns)
  people = entries.filter_map(it => it.person())
  if people.size < crowd.min_people { fail Problem.too_few }
  if people.size > crowd.max_people { fail Problem.too_many(people.size) }

  (earlier_title, later_title) = @titles(columns)
  Reading {
    crowd: Crowd { people, earlier_title, later_title, unit, worst },
    left_out: entries.filter_map(it => it.omission()),
  }
}

// Between commas, 3,5 and 1,250 are two cells each, and the only sign is a row that's too long.
// It's measured against the headings, or else the shortest row that could be a person.
fn Sheet.extra_commas(self) -> Problem? {
  if @separator != ',' { return none }
  start = try @rows.find_where(it => it.could_be_person())
  scored = @rows.filter(it => it.could_be_person())

  // Headings reach over two scores. Where several rows could be them, the shortest is the measure.
  indent = try @rows[start].cells.find_where(it => read_score(it) is not none)
  var headings = @rows[..start].filter(
    it => it.numbers() == 0 and it.filled() > 1 and it.cells.size >= indent + 2
  )
  if not headings.is_empty() and Sheet { ..self, rows: @rows[start..] }.is_headed_by_years() {
    headings.push(@rows[start])
  }

  model = headings.min_by(it => it.cells.size) else try scored.min_by(it => it.cells.size)
  long = try scored.first_where(it => it.cells.size > model.cells.size)
  :extra_commas(long.line, model.line)
}

// What the show calls the earlier round, and the later.
pub fn Sheet.titles(self, columns: Columns) -> (Text, Text) {
  @own_titles(columns) else ("Round 1", "Round 2")
}

// Returns none unless the headings tell the rounds apart, and are short enough to use in a
// sentence.
fn Sheet.own_titles(self, columns: Columns) -> (Text, Text)? {
  earlier = try @heading(columns.earlier, columns.has_headings)
  later = try @heading(columns.later, columns.has_headings)
  if earlier == later or max(earlier.char_count(), later.char_count()) > max_title_length {
    return none
  }

  (earlier, later)
}

fn take_row(row: Row, columns: Columns) -> Taken {
  if row.is_summary() { return :left_out(:summary) }
  :person(person_in(row, columns) else return :left_out(:unreadable))
}

fn person_in(row: Row, columns: Columns) -> Person? {
  name = if columns.name is some(column) { row.cell(column) } else { "" }
  Person {
    name: if name.is_empty() { "Row {row.line}" } else { name },
    earlier: try row.score(columns.earlier),
    later: try row.score(columns.later),
  }
}
