// Finding what parts a sheet's cells.
import csv
import ./rows { Row, read_rows }
import ./titles { cut_titles }

const separators: List<csv.Separator> = ['\t', ';', '|', ',']

// A title has no say in the separator, but which lines are titles depends on that. So each is tried
// in turn, without the titles that it would leave.
internal fn find_separator(text: Str) -> csv.Separator {
  present = separators.filter(it => text.has(it))
  if present is [only] { return only }
  present.first_where(it => suits(text, it))
    else guess_separator(cut_titles(text, guess_separator(text)).below)
}

// To any other separator, a comma sheet is all titles down to its first note that has one. So more
// rows below the titles must have two numbers than commas would find people among the titles.
fn suits(text: Str, separator: csv.Separator) -> Bool {
  parts = cut_titles(text, separator)
  guess_separator(parts.below) == separator
    and rough_rows(parts.below, separator).count(it => it.has_two_numbers())
      > rough_rows(parts.above, ',').count(it => it.could_be_person())
}

fn guess_separator(text: Str) -> csv.Separator {
  // Cells that are copied from a spreadsheet have tabs between them, and may have commas inside.
  if text.trim().has('\t') { return '\t' }

  // With decimal commas, and commas in its headings, a semicolon sheet fits commas just as well.
  if text.has(';') {
    rows = rough_rows(text, ';')
    if 2 * rows.count(it => it.numbers() >= 2) >= rows.size { return ';' }
  }

  csv.guess_separator(text)
}

// A stray quotation mark mustn't count against a separator, so then they're all ignored.
fn rough_rows(text: Str, separator: csv.Separator) -> List<Row> {
  (rows, unread_line) = read_rows(text, separator, :allow_bare)
  if unread_line is none { rows } else { read_rows(text, separator, :off).0 }
}
