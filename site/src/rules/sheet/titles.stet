// The titles above a sheet's headings, which are the rows at the top with only one filled cell.
import csv
import ./rows { Row, next_row }

// A sheet's text, cut after its titles. `below` begins on line `first_line`.
internal data Parts { titles: List<Row>, above: Text, below: Text, first_line: Size }

internal fn cut_titles(text: Str, separator: csv.Separator) -> Parts {
  titles = read_titles(text, separator)
  lines = csv.repair(text, separator).split('\n').list()
  end = titles.last()?.last_line() else 0
  Parts {
    titles,
    above: lines[..end].join("\n"),
    below: lines[end..].join("\n"),
    first_line: end + 1,
  }
}

// A title may begin with a quoted word, as in `"Hiccups" in Year 9`, which a cell below it may not.
// A line that can't be read ends the titles, and is reported when the rows below are read.
fn read_titles(text: Str, separator: csv.Separator) -> List<Row> {
  repaired = csv.repair(text, separator, csv.Leniency { quotes: :allow_stray })
  var reader = csv.reader(repaired, separator), titles = List<Row>()
  while (next_row(edit reader) catch _ { none }) is some(row) and row.filled() == 1 {
    titles.push(row)
  }

  titles
}
