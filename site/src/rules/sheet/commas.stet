// Noticing a score that its own comma has cut in two.
import ./columns { is_headed_by_year }
import ./problem { Problem }
import ./rows { read_score }
import ./sheet { Sheet }

// Between commas, 3,5 and 1,250 are two cells each, and the only sign is a row that's too long.
// It's measured against the headings, or else the shortest row that could be a person.
internal fn extra_commas(sheet: Sheet) -> Problem? {
  if sheet.separator != ',' { return none }
  start = try sheet.rows.find_where(it => it.could_be_person())
  scored = sheet.rows.filter(it => it.could_be_person())

  // Headings reach over two scores. Where several rows could be them, the shortest is the measure.
  indent = try sheet.rows[start].cells.find_where(it => read_score(it) is not none)
  var headings = sheet.rows[..start].filter(
    it => it.numbers() == 0 and it.filled() > 1 and it.cells.size >= indent + 2
  )
  if not headings.is_empty() and is_headed_by_years(sheet.with_rows(sheet.rows[start..])) {
    headings.push(sheet.rows[start])
  }

  model = headings.min_by(it => it.cells.size) else try scored.min_by(it => it.cells.size)
  long = try scored.first_where(it => it.cells.size > model.cells.size)
  :extra_commas(long.line, model.line)
}

fn is_headed_by_years(sheet: Sheet) -> Bool {
  sheet.columns().count(it => is_headed_by_year(sheet, it)) >= 2
}
