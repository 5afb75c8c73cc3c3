// Reading a teacher's scores, as they come from a spreadsheet or a CSV file.
import csv
import ./crowd { Amount, Crowd, End, Person, Score }

const max_title_length = 24
const separators: List<csv.Separator> = ['\t', ';', '|', ',']

// What a mark book calls the rows, and the columns, that it works out from the scores.
const summary_words: List<Text> = ["average", "mean", "median", "total"]
const derived_words = summary_words + ["change", "difference"]

// `cells` are trimmed. `written` has them as they came, with any line break at either end.
type Row { line: Size, cells: List<Text>, written: List<Text> }

// `rows` has every row below the titles that isn't blank.
pub type Sheet { pub readonly title_lines: List<Size>, rows: List<Row>, separator: csv.Separator }

// A sheet's text, cut after its titles. `below` begins on line `first_line`.
type Parts { titles: List<Row>, above: Text, below: Text, first_line: Size }

// Which column holds what, counting from 0.
pub data Columns {
  has_headings: Bool = false,
  name: Size? = none,
  earlier: Size = 0,
  later: Size = 1,
}

// Why a row isn't a person.
pub table Omission | reason: Str {
  unreadable       | "for want of two plain numbers"
  summary          | "as a summary of other rows"
}

// What became of one row, under the teacher's choice of columns.
pub data Entry { line: Size, taken: Taken }
pub type Taken = person(Person) | left_out(Omission)

fn Entry.person(self) -> Person? {
  if @taken is :person(person) { person } else { none }
}

fn Entry.omission(self) -> (Size, Omission)? {
  if @taken is :left_out(why) { (@line, why) } else { none }
}

// `left_out` has the line number of each row that's left out, and why.
pub data Reading { crowd: Crowd, left_out: List<(Size, Omission)> }

pub type Problem =
  | bad_quotes(line: Size)
  | extra_commas(line: Size, than: Size)
  | one_column
  | same_column
  | too_few
  | too_many(count: Size)

pub fn Problem.message(self) -> Text {
  match self {
    :bad_quotes(line) => "Line {line} can't be read. Look for a quotation mark that isn't closed."
    :extra_commas(line, than) => "Line {line} has more commas than line {than}, so a score may have been cut in two. Give them the same number, and write scores like 3.5 or 1250."
    :one_column => "Each line needs two scores, with a comma or a tab between them."
    :same_column => "Choose a different column for each round."
    :too_few =>
      "The show needs at least {crowd.min_people} people who have a number in both rounds."
    :too_many(count) => "That's {count} people, and the tent holds {crowd.max_people}."
  }
}

pub fn parse(text: Str) -> Sheet {
  separator = find_separator(text)
  parts = cut_titles(text, separator)
  (rows, unread_line) = read_rows(parts.below, separator, :allow_bare, parts.first_line)
  sheet = Sheet { title_lines: parts.titles.map(it => it.line), rows, separator }
  scored = sheet.columns().filter(column => rows.any(it => it.score(column) is not none))
  for row in parts.titles + rows {
    if row.has_swallowed_rows(separator, scored) { fail Problem.bad_quotes(row.line) }
  }

  if unread_line is some(line) { fail Problem.bad_quotes(line) }
  sheet
}

// A title has no say in the separator, but which lines are titles depends on that. So each is tried
// in turn, without the titles that it would leave.
fn find_separator(text: Str) -> csv.Separator {
  present = separators.filter(it => text.has(it))
  if present is [only] { return only }
  present.first_where(it => suits(text, it))
    else guess_separator(cut_titles(text, guess_separator(text)).below)
}

// To any other separator, a comma sheet is all titles down to its first note that has one. So more
// rows below the titles must have two numbers than commas would find people among the titles.
fn suits(text: Str, separator: csv.Separator) -> Bool {
  parts = cut_titles(text, separator)
  guess_separator(parts.below) == separator
    and rough_rows(parts.below, separator).count(it => it.has_two_numbers())
      > rough_rows(parts.above, ',').count(it => it.could_be_person())
}

fn guess_separator(text: Str) -> csv.Separator {
  // Cells that are copied from a spreadsheet have tabs between them, and may have commas inside.
  if text.trim().has('\t') { return '\t' }

  // With decimal commas, and commas in its headings, a semicolon sheet fits commas just as well.
  if text.has(';') {
    rows = rough_rows(text, ';')
    if 2 * rows.count(it => it.numbers() >= 2) >= rows.size { return ';' }
  }

  csv.guess_separator(text)
}

// The titles are the rows at the top that have only one filled cell.
fn cut_titles(text: Str, separator: csv.Separator) -> Parts {
  (titles, _) = read_rows(text, separator, :allow_stray, max_filled: 1)
  lines = csv.repair(text, separator).split('\n').list()
  end = titles.last()?.last_line() else 0
  Parts {
    titles,
    above: lines[..end].join("\n"),
    below: lines[end..].join("\n"),
    first_line: end + 1,
  }
}

// Returns the rows that aren't blank, as far as any line that can't be read, and that line. It
// also stops before a row that has more than `max_filled` filled cells.
fn read_rows(
  text: Str,
  separator: csv.Separator,
  quotes: csv.QuoteMode,
  first_line: Size = 1,
  max_filled: Size? = none,
) -> (List<Row>, Size?) {
  repaired = csv.repair(text, separator, csv.Leniency { quotes })
  var reader = csv.reader(repaired, separator), rows = List<Row>()
  while (reader.next() catch error { return (rows, first_line + error.line - 1) }) {
    cells: List<Text> = reader.row.map(it => it.trim())
    row = Row { line: first_line + reader.line - 1, cells, written: reader.row }
    if max_filled is some(most) and row.filled() > most { break }
    if row.filled() > 0 { rows.push(row) }
  }

  (rows, none)
}

// A stray quotation mark mustn't count against a separator, so then they're all ignored.
fn rough_rows(text: Str, separator: csv.Separator) -> List<Row> {
  (rows, unread_line) = read_rows(text, separator, :allow_bare)
  if unread_line is none { rows } else { read_rows(text, separator, :off).0 }
}

// Two stray quotation marks make one cell of all that's between them. A real note may have line
// breaks, commas and numbers too, but ignoring its marks doesn't turn up another row of scores.
// `scored` has the columns in which the sheet has numbers.
fn Row.has_swallowed_rows(self, separator: csv.Separator, scored: [Size]) -> Bool {
  // An old Mac ends its lines with a lone carriage return.
  written = @written.map(it => it.replace("\r", "\n"))
  suspects = written.filter(it => it.has('\n') and it.has(separator))
  if suspects.any(it => separator == '\t' or is_between_dittos(it, separator)) { return true }
  pieces = suspects.flat_map(it => unquoted(it, separator).flatten())
  if not pieces.any(it => read_score(it) is not none) { return false }

  counts = unquoted(written.join("{Char(separator)}"), separator)
    .map(cells => scored.count(column => read_score(cells.get(column) else "") is not none))

  // The scores that come before the opening mark are the row's own.
  opening = written.find_where(it => it.has('\n')) else panic("a cell has a line break")
  own = scored.count(column => column < opening and @score(column) is not none)
  counts[0] > max(own, 1) or counts[1..].any(it => it >= 2)
}

// A ditto mark is a cell by itself, so a separator or the line's end comes straight after it.
fn is_between_dittos(cell: Str, separator: csv.Separator) -> Bool {
  cell[0] == separator or (cell.lines()[0].is_empty() and cell[cell.size - 1] == separator)
}

// The cells that each line would have, if quotation marks meant nothing.
fn unquoted(text: Str, separator: csv.Separator) -> List<List<Text>> {
  text.lines().map(line => line.split(separator).list().map(it => Text(it.trim())))
}

pub fn Sheet.width(self) -> Size { @rows.map(it => it.cells.size).max() else 0 }

fn Sheet.columns(self) -> List<Size> { List.filled_by(@width(), column => column) }

// A sheet is still the same one if it has kept its top row, or half of its rows.
pub fn Sheet.is_edit_of(self, earlier: Sheet) -> Bool {
  top = earlier.rows.first() else return false
  kept = Set.of(@rows.map(it => it.cells))
  @rows.first()?.cells == top.cells
    or 2 * earlier.rows.count(it => kept.has(it.cells)) >= earlier.rows.size
}

// Returns none if the sheet has no headings, or this column's is blank.
pub fn Sheet.heading(self, column: Size, has_headings: Bool) -> Text? {
  text = (try @rows.first()).cell(column)
  if has_headings and not text.is_empty() { text } else { none }
}

// The rounds are taken to be the last two columns of numbers, since a first one is often an id.
// Totals and the like are passed over, for as long as two other columns remain.
pub fn Sheet.guess_columns(self) -> Columns {
  // Names are on show while a round is sealed, and what's written after a score may be about it.
  claim if result.name is some(column) { column < result.earlier and column < result.later }

  top = @rows.first() else return Columns {}

  // Summaries have no say, but the top row may be headings whatever it begins with.
  bare = Sheet { ..self, rows: [top] + @rows[1..].filter(it => not it.is_summary()) }
  all = @columns()
  numeric = all.filter(column => bare.is_numeric(column))
  var rounds = copy numeric
  for i, column in reverse numeric {
    if rounds.size > 2 and bare.is_derived(column) { _ = rounds.remove(i) }
  }

  [.., earlier, later] = rounds else return Columns {}
  name = all.first_where(column => {
    column < min(earlier, later)
      and not numeric.has(column)
      and bare.rows.any(it => it.has_words(column))
  })

  has_titles = top.has_words(earlier) and top.score(later) is none
  has_years = bare.is_headed_by_year(earlier) and bare.is_headed_by_year(later)
  has_sums =
    not top.is_summary() and numeric.any(column => is_one_of(derived_words, top.cell(column)))
  Columns { has_headings: has_titles or has_years or has_sums, name, earlier, later }
}

// The headings may not be the top row, so any cell above the column's first number counts.
fn Sheet.is_derived(self, column: Size) -> Bool {
  start = @rows.find_where(it => it.score(column) is not none) else return false
  @rows[..start].any(it => is_one_of(derived_words, it.cell(column)))
}

// Whether the top cell could be a year, and isn't within a factor of two of any score below it.
fn Sheet.is_headed_by_year(self, column: Size) -> Bool {
  year = @rows.first()?.cell(column).to_int() else return false
  1900 <= year <= 2100
    and not @rows[1..].any(it => it.score(column) is some(score) and 1000 < score < 4000)
}

fn Sheet.is_headed_by_years(self) -> Bool { @columns().count(it => @is_headed_by_year(it)) >= 2 }

// A few cells may say "absent", and one may be a heading.
fn Sheet.is_numeric(self, column: Size) -> Bool {
  numbers = @rows.count(it => it.score(column) is not none)
  numbers > 0 and numbers >= @rows.count(it => it.has_words(column)) - 1
}

// This is what the preview lists.
pub fn Sheet.entries(self, columns: Columns) -> List<Entry> {
  // Every row below the headings is there, in the sheet's order.
  spec skipped = if columns.has_headings and not @rows.is_empty() { 1 } else { 0 }
  claim result.size == @rows.size - skipped
  claim every i, entry in result { entry.line == @rows[i + skipped].line }

  body = @rows[if columns.has_headings and not @rows.is_empty() { 1 } else { 0 }..]
  body.map(it => Entry { line: it.line, taken: it.taken(columns) })
}

pub fn Sheet.read(self, columns: Columns, unit: Str, worst: End) -> Reading {
  // The crowd is just the people that the preview lists, with the same names and scores, in order.
  claim if succeeds {
    result.crowd.people == @entries(columns)
      .filter_map(it => if it.taken is :person(person) { some(person) } else { none })
  }

  if @width() < 2 { fail Problem.one_column }
  if @extra_commas() is some(problem) { fail problem }
  if columns.earlier == columns.later { fail Problem.same_column }

  entries = @entries(columns)
  people = entries.filter_map(it => it.person())
  if people.size < crowd.min_people { fail Problem.too_few }
  if people.size > crowd.max_people { fail Problem.too_many(people.size) }

  (earlier_title, later_title) = @titles(columns)
  Reading {
    crowd: Crowd { people, earlier_title, later_title, unit, worst },
    left_out: entries.filter_map(it => it.omission()),
  }
}

// Between commas, 3,5 and 1,250 are two cells each, and the only sign is a row that's too long.
// It's measured against the headings, or else the shortest row that could be a person.
fn Sheet.extra_commas(self) -> Problem? {
  if @separator != ',' { return none }
  start = try @rows.find_where(it => it.could_be_person())
  scored = @rows.filter(it => it.could_be_person())

  // Headings reach over two scores. Where several rows could be them, the shortest is the measure.
  indent = try @rows[start].cells.find_where(it => read_score(it) is not none)
  var headings = @rows[..start].filter(
    it => it.numbers() == 0 and it.filled() > 1 and it.cells.size >= indent + 2
  )
  if not headings.is_empty() and Sheet { ..self, rows: @rows[start..] }.is_headed_by_years() {
    headings.push(@rows[start])
  }

  model = headings.min_by(it => it.cells.size) else try scored.min_by(it => it.cells.size)
  long = try scored.first_where(it => it.cells.size > model.cells.size)
  :extra_commas(long.line, model.line)
}

// What the show calls the earlier round, and the later.
pub fn Sheet.titles(self, columns: Columns) -> (Text, Text) {
  @own_titles(columns) else ("Round 1", "Round 2")
}

// Returns none unless the headings tell the rounds apart, and are short enough to use in a
// sentence.
fn Sheet.own_titles(self, columns: Columns) -> (Text, Text)? {
  earlier = try @heading(columns.earlier, columns.has_headings)
  later = try @heading(columns.later, columns.has_headings)
  if earlier == later or max(earlier.char_count(), later.char_count()) > max_title_length {
    return none
  }

  (earlier, later)
}

fn Row.taken(self, columns: Columns) -> Taken {
  if @is_summary() { return :left_out(:summary) }
  :person(@person(columns) else return :left_out(:unreadable))
}

fn Row.person(self, columns: Columns) -> Person? {
  name = if columns.name is some(column) { @cell(column) } else { "" }
  Person {
    name: if name.is_empty() { "Row {@line}" } else { name },
    earlier: try @score(columns.earlier),
    later: try @score(columns.later),
  }
}

fn Row.could_be_person(self) -> Bool { @numbers() >= 2 and not @is_summary() }

fn Row.is_summary(self) -> Bool {
  @cells.first_where(it => not it.is_empty()) is some(label) and is_one_of(summary_words, label)
}

fn is_one_of(words: [Text], cell: Str) -> Bool { words.any(it => cell.equals_no_case_ascii(it)) }

// A row may leave off its last cells.
fn Row.cell(self, column: Size) -> Str { @cells.get(column) else "" }

fn Row.score(self, column: Size) -> Score? { read_score(@cell(column)) }

fn Row.last_line(self) -> Size { @line + @written.join("").bytes.count(it => it == '\n') }

fn Row.filled(self) -> Size { @cells.count(it => not it.is_empty()) }

fn Row.numbers(self) -> Size { @cells.count(it => read_score(it) is not none) }

// Even 1,250 counts, though it can't be read as a score.
fn Row.has_two_numbers(self) -> Bool {
  @cells.count(it => read_score(it.replace(",", ".")) is not none) >= 2
}

fn Row.has_words(self, column: Size) -> Bool {
  not @cell(column).is_empty() and @score(column) is none
}

// Accepts a percent sign and a decimal comma, and rounds to a Score's six places.
fn read_score(cell: Str) -> Score? {
  written = (cell.strip_suffix("%") else cell).trim()
  if could_be_thousands(written) { return none }
  number = written.replace(",", ".")
  Score.of(Amount.read(number) else try Amount.from_float(try number.to_float(), :half_up))
}

// "1,250" is a different number in different countries, so it's better left out than guessed.
fn could_be_thousands(number: Str) -> Bool {
  (whole, some(fraction)) = number.cut(',') else return false
  fraction.size == 3 and whole.to_int() != 0
}
