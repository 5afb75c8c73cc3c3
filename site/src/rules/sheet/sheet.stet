// A teacher's scores, as they come from a spreadsheet or a CSV file, cut into rows and cells.
import csv
import ./problem { Problem }
import ./quotes { has_swallowed_rows }
import ./rows { Row, read_rows }
import ./separator { find_separator }
import ./titles { cut_titles }

// `rows` has every row below the titles that isn't blank.
pub type Sheet {
  pub readonly title_lines: List<Size>,
  internal readonly rows: List<Row>,
  internal readonly separator: csv.Separator,
}

pub fn parse(text: Str) -> Sheet {
  separator = find_separator(text)
  parts = cut_titles(text, separator)
  (rows, unread_line) = read_rows(parts.below, separator, :allow_bare, parts.first_line)
  sheet = Sheet { title_lines: parts.titles.map(it => it.line), rows, separator }
  scored = sheet.columns().filter(column => rows.any(it => it.score(column) is not none))
  for row in parts.titles + rows {
    if has_swallowed_rows(row, separator, scored) { fail Problem.bad_quotes(row.line) }
  }

  if unread_line is some(line) { fail Problem.bad_quotes(line) }
  sheet
}

pub fn Sheet.width(self) -> Size { @rows.map(it => it.cells.size).max() else 0 }

// With fewer, there are no rounds to choose, and every line would be a title.
pub fn Sheet.has_two_columns(self) -> Bool { @width() >= 2 }

internal fn Sheet.columns(self) -> List<Size> { List.filled_by(@width(), column => column) }

// A sheet is still the same one if it has kept its top row, or half of its rows.
pub fn Sheet.is_edit_of(self, earlier: Sheet) -> Bool {
  top = earlier.rows.first() else return false
  kept = Set.of(@rows.map(it => it.cells))
  @rows.first()?.cells == top.cells
    or 2 * earlier.rows.count(it => kept.has(it.cells)) >= earlier.rows.size
}

// Returns none if the sheet has no headings, or this column's is blank.
pub fn Sheet.heading(self, column: Size, has_headings: Bool) -> Text? {
  text = (try @rows.first()).cell(column)
  if has_headings and not text.is_empty() { text } else { none }
}

internal fn Sheet.with_rows(self, take rows: List<Row>) -> Sheet {
  Sheet { title_lines: @title_lines, rows, separator: @separator }
}
