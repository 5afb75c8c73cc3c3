// What a teacher has entered in Load scores. It outlasts the dialog, so that closing that by
// accident loses nothing.
import router
import ../rules/crowd { End }
import ../rules/sheet/columns { Columns, guess_columns }
import ../rules/sheet/sheet { Sheet }
import ../rules/sheet/verdict { Parsed, Verdict, default_unit, judge }

pub var text = ""
pub var columns = Columns {}
pub var unit: Text = default_unit
pub var worst = End.low

// What the teacher made of each guess at the columns. The guess can come and go while they retype a
// score, and that mustn't undo their choice.
var corrections = Map<Columns, Correction>()

// Unlike the other choices, this holds for every sheet, until the teacher asks for names again.
var hides_names = false

data Correction { made_for: Sheet, columns: Columns }

live parsed = Parsed.of(@text)
live guess = if @parsed is :sheet(found) { guess_columns(found) } else { Columns {} }

// The sheet, once there's enough of it to show.
pub live sheet: Sheet? = if @parsed is :sheet(found) and found.has_two_columns() {
  found
} else {
  none
}

pub live verdict: Verdict = if @text.is_blank() {
  :blank
} else {
  judge(@parsed, @columns, @unit, @worst)
}

// Nothing is saved, so the form may have the only copy of the scores.
task guard_scores {
  run while not @text.is_blank()

  await router.ask_before_leaving("Leave, and lose the scores that you entered?")
}

pub fn set_text(take typed: Text) {
  if @parsed is :sheet(made_for) {
    @corrections[@guess] = Correction { made_for, columns: @columns }
  }

  @text = typed
  @columns = corrected_guess() else @guess
  if @hides_names { @columns.name = none }
}

fn corrected_guess() -> Columns? {
  correction = try @corrections.get(@guess)
  if @parsed is :sheet(found) and found.is_edit_of(correction.made_for) {
    correction.columns
  } else {
    none
  }
}

pub fn choose_names(column: Size?) {
  @columns.name = column
  @hides_names = column is none
}

pub fn choose_earlier(column: Size) { @columns.earlier = column }
pub fn choose_later(column: Size) { @columns.later = column }
pub fn set_has_headings(has_headings: Bool) { @columns.has_headings = has_headings }
pub fn set_worst(end: End) { @worst = end }
pub fn set_unit(take typed: Text) { @unit = typed }
