// Whether what a teacher has entered can start a show.
import ../crowd { End }
import ./columns { Columns }
import ./problem { Problem }
import ./reading { Reading, read }
import ./sheet { Sheet, parse }

pub const default_unit = "points"

// What came of parsing a text. It's kept apart from the verdict, so that a change of columns or of
// the unit doesn't parse the text again.
pub type Parsed = sheet(Sheet) | failed(Problem)

pub type Verdict = blank | refused(Problem) | ready(Reading)

pub fn Parsed.of(text: Str) -> Parsed {
  :sheet(parse(text) catch problem { return :failed(problem) })
}

pub fn judge(parsed: Parsed, columns: Columns, typed_unit: Str, worst: End) -> Verdict {
  unit = if typed_unit.is_blank() { default_unit } else { typed_unit.trim() }
  match parsed {
    :failed(problem) => :refused(problem)
    :sheet(found) =>
      :ready(read(found, columns, unit, worst) catch problem { return :refused(problem) })
  }
}
