// Making people of a sheet's rows, under the teacher's choice of columns.
import ../crowd { Crowd, End, Person }
import ./columns { Columns }
import ./commas { extra_commas }
import ./problem { Problem }
import ./rows { Row }
import ./sheet { Sheet }

const max_round_name_length = 24

// Why a row isn't a person.
pub table Omission | reason: Str {
  unreadable       | "for want of two plain numbers"
  summary          | "as a summary of other rows"
}

// What became of one row, under the teacher's choice of columns.
pub data ListedRow { line: Size, taken: Taken }
pub type Taken = person(Person) | left_out(Omission)

fn ListedRow.person(self) -> Person? {
  if @taken is :person(person) { person } else { none }
}

fn ListedRow.omission(self) -> (Size, Omission)? {
  if @taken is :left_out(why) { (@line, why) } else { none }
}

// `left_out` has the line number of each row that's left out, and why.
pub data Reading { crowd: Crowd, left_out: List<(Size, Omission)> }

// This is what the preview lists.
pub fn list_rows(sheet: Sheet, columns: Columns) -> List<ListedRow> {
  // Every row below the headings is there, in the sheet's order.
  spec skipped = if columns.has_headings and not sheet.rows.is_empty() { 1 } else { 0 }
  claim result.size == sheet.rows.size - skipped
  claim every i, listed in result { listed.line == sheet.rows[i + skipped].line }

  body = sheet.rows[if columns.has_headings and not sheet.rows.is_empty() { 1 } else { 0 }..]
  body.map(it => ListedRow { line: it.line, taken: take_row(it, columns) })
}

pub fn read(sheet: Sheet, columns: Columns, unit: Str, worst: End) -> Reading {
  // The crowd is just the people that the preview lists, with the same names and scores, in order.
  claim if succeeds {
    result.crowd.people
      == list_rows(sheet, columns)
        .filter_map(it => if it.taken is :person(person) { some(person) } else { none })
  }

  if not sheet.has_two_columns() { fail Problem.one_column }
  if extra_commas(sheet) is some(problem) { fail problem }
  if columns.earlier == columns.later { fail Problem.same_column }

  listed = list_rows(sheet, columns)
  people = listed.filter_map(it => it.person())
  if people.size < crowd.min_people { fail Problem.too_few }
  if people.size > crowd.max_people { fail Problem.too_many(people.size) }

  (earlier_name, later_name) = round_names(sheet, columns)
  Reading {
    crowd: Crowd { people, earlier_name, later_name, unit, worst },
    left_out: listed.filter_map(it => it.omission()),
  }
}

// What the show calls the earlier round, and the later.
pub fn round_names(sheet: Sheet, columns: Columns) -> (Text, Text) {
  names_from_headings(sheet, columns) else ("Round 1", "Round 2")
}

// Returns none unless the headings tell the rounds apart, and are short enough to use in a
// sentence.
fn names_from_headings(sheet: Sheet, columns: Columns) -> (Text, Text)? {
  earlier = try sheet.heading(columns.earlier, columns.has_headings)
  later = try sheet.heading(columns.later, columns.has_headings)
  if earlier == later or max(earlier.char_count(), later.char_count()) > max_round_name_length {
    return none
  }

  (earlier, later)
}

fn take_row(row: Row, columns: Columns) -> Taken {
  if row.is_summary() { return :left_out(:summary) }
  :person(person_in(row, columns) else return :left_out(:unreadable))
}

fn person_in(row: Row, columns: Columns) -> Person? {
  name = if columns.name is some(column) { row.cell(column) } else { "" }
  Person {
    name: if name.is_empty() { "Row {row.line}" } else { name },
    earlier: try row.score(columns.earlier),
    later: try row.score(columns.later),
  }
}
