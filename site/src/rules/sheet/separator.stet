// Finding what parts a sheet's cells.
//
// The separator is judged from the lines below the titles, so that a title has no say in it. But
// which lines are titles depends on the separator. So each one is supposed in turn: the titles that
// it would give are set aside, and it's taken if what's left bears it out.
import csv
import ./rows { Row, read_rows }
import ./titles { Parts, cut_titles }

// In the order that they're tried.
const separators: List<csv.Separator> = ['\t', ';', '|', ',']

internal fn find_separator(text: Str) -> csv.Separator {
  candidates = separators.filter(it => text.has(it))
  if candidates is [only] { return only }

  for candidate in candidates {
    parts = cut_titles(text, candidate)
    if apparent_separator(parts.below) == candidate and keeps_most_scores(parts, candidate) {
      return candidate
    }
  }

  // None is borne out, as when there are no scores yet. The titles are still set aside, as well as
  // they can be, by the separator that the whole text seems to have.
  apparent_separator(cut_titles(text, apparent_separator(text)).below)
}

// What seems to part these lines, if each of them has a say.
fn apparent_separator(lines: Str) -> csv.Separator {
  // Cells that are copied from a spreadsheet have tabs between them, and may have commas inside.
  if lines.trim().has('\t') { return '\t' }

  // With decimal commas, and commas in its headings, a semicolon sheet fits commas just as well.
  if lines.has(';') {
    rows = rough_rows(lines, ';')
    if 2 * rows.count(it => it.has_two_scores()) >= rows.size { return ';' }
  }

  csv.guess_separator(lines)
}

// Whether a separator finds more rows of numbers below its titles than it loses among them. To any
// other separator, a comma sheet is all titles down to a last note of `missed 3; 5; 7`, and that
// one line would bear out semicolons.
fn keeps_most_scores(parts: Parts, separator: csv.Separator) -> Bool {
  found = rough_rows(parts.below, separator).count(it => it.has_two_numbers())
  lost = rough_rows(parts.above, ',').count(it => it.could_be_person())
  found > lost
}

// A stray quotation mark mustn't count against a separator, so then they're all ignored.
fn rough_rows(text: Str, separator: csv.Separator) -> List<Row> {
  (rows, unread_line) = read_rows(text, separator, :allow_bare)
  if unread_line is none { rows } else { read_rows(text, separator, :off).0 }
}
