// The titles above a sheet's headings.
import csv
import ./rows { Row, read_rows }

// A sheet's text, cut after its titles. `below` begins on line `first_line`.
internal data Parts { titles: List<Row>, above: Text, below: Text, first_line: Size }

// The titles are the rows at the top that have only one filled cell.
internal fn cut_titles(text: Str, separator: csv.Separator) -> Parts {
  (titles, _) = read_rows(text, separator, :allow_stray, max_filled: 1)
  lines = csv.repair(text, separator).split('\n').list()
  end = titles.last()?.last_line() else 0
  Parts {
    titles,
    above: lines[..end].join("\n"),
    below: lines[end..].join("\n"),
    first_line: end + 1,
  }
}
