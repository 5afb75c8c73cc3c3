// Noticing a score that its own comma has cut in two.
import ./headings { possible_headings }
import ./problem { Problem }
import ./sheet { Sheet }

// Between commas, 3,5 and 1,250 are two cells each, and the only sign is a row that's too long.
// It's measured against the shortest row that could be the headings, or else a person.
internal fn extra_commas(sheet: Sheet) -> Problem? {
  if sheet.separator != ',' { return none }
  people = sheet.rows.filter(it => it.could_be_person())
  measure =
    possible_headings(sheet).min_by(it => it.cells.size) else try people.min_by(it => it.cells.size)
  long = try people.first_where(it => it.cells.size > measure.cells.size)
  :extra_commas(long.line, measure.line)
}
