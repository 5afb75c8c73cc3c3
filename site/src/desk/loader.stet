// The dialog in which a teacher loads two rounds of scores.
import router
import uploads
import widgets/dialog
import ../rules/crowd { End }
import ../rules/sheet/columns { Columns, guess_columns }
import ../rules/sheet/reading { Omission }
import ../rules/sheet/sheet { Sheet }
import ../rules/sheet/verdict { Parsed, Verdict, default_unit, judge }
import ../state
import ./preview { Preview }

const example: Str = embed "example.csv"

// The largest crowd takes far less than this, and a huge file would freeze the text field.
const max_file_bytes = 1_000_000
const max_lines_named = 12

// The form outlasts its dialog, so that closing that by accident loses nothing.
var text = ""
var columns = Columns {}
var unit: Text = default_unit
var worst = End.low

// What the teacher made of each guess at the columns. The guess can come and go while they retype a
// score, and that mustn't undo their choice.
var corrections = Map<Columns, Correction>()

// Unlike the other choices, this holds for every sheet, until the teacher asks for names again.
var hides_names = false

data Correction { made_for: Sheet, columns: Columns }

live parsed = Parsed.of(@text)
live guess = if @parsed is :sheet(found) { guess_columns(found) } else { Columns {} }

live verdict: Verdict = if @text.is_blank() {
  :blank
} else {
  judge(@parsed, @columns, @unit, @worst)
}

// The sheet, once there's enough of it to show.
live sheet: Sheet? = if @parsed is :sheet(found) and found.has_two_columns() { found } else { none }

// Nothing is saved, so the form may have the only copy of the scores.
task guard_scores {
  run while not @text.is_blank()

  await router.ask_before_leaving("Leave, and lose the scores that you entered?")
}

fn set_text(take typed: Text) {
  if @parsed is :sheet(made_for) {
    @corrections[@guess] = Correction { made_for, columns: @columns }
  }

  @text = typed
  @columns = corrected_guess() else @guess
  if @hides_names { @columns.name = none }
}

fn corrected_guess() -> Columns? {
  correction = try @corrections.get(@guess)
  if @parsed is :sheet(found) and found.is_edit_of(correction.made_for) {
    correction.columns
  } else {
    none
  }
}

fn choose_names(column: Size?) {
  @columns.name = column
  @hides_names = column is none
}

fn agrees_to_replace() -> Bool {
  await dialog.confirm(
    "Replace the scores in the form?",
    detail: "The file will take their place, and there's no undo.",
    accept: "Replace them",
    decline: "Keep them",
    is_destructive: true,
  )
}

pub view Loader(on.close) {
  var file_problem: Text? = none

  // The dialog may be on a projector. This starts afresh each time that it opens.
  var is_covered = not @text.is_blank()

  // The choices are covered too, since a person's row may have been taken for their headings.
  live shown: Sheet? = if @is_covered { none } else { @sheet }

  fn enter(typed: Str) {
    @file_problem = none
    set_text(typed)
  }

  action open_file(files: List<File>) {
    restart if running

    file = files.first() else return
    if Files.size(file) > max_file_bytes {
      @file_problem = "That file is too large to be a list of scores."
    } else if await Files.read_text(file) is some(contents) {
      if @text.is_blank() or await agrees_to_replace() { enter(contents) }
    } else {
      @file_problem = "That file can't be read. Save it as “CSV UTF-8”, or paste its cells here."
    }
  }

  fn submit() {
    :ready(reading) = @verdict else return
    state.load(reading.crowd)
    on.close()
  }

  <dialog.Dialog
    class="loader"
    class.covered={@is_covered}
    aria-label="Load scores"
    on.close={on.close()}
  >
    <form on.submit={submit()}>
      <h2>"Load two rounds of scores"</h2>
      <div class="panes">
        <div class="entry">
          <uploads.DropZone class="source" on.files={open_file(value)}>
            if @is_covered {
              <Cover on.lift={@is_covered = false}/>
            } else {
              <Field on.enter={enter(value)}/>
            }
            <div class="row">
              <uploads.FileButton
                class="small"
                accept=".csv,.tsv,.txt"
                multiple={false}
                on.files={open_file(value)}
              >
                "Choose a file"
              </uploads.FileButton>
              if @text.is_blank() {
                <button type="button" class="small" on.click={enter(example)}>
                  "Try a made-up quiz"
                </button>
              }
            </div>
          </uploads.DropZone>
          if @file_problem is some(problem) { <p class="alert danger" role="alert">{problem}</p> }
          if @shown is some(found) { <Choices found={found}/> }
          <Report is_covered={@is_covered}/>
        </div>
        if @shown is some(found) {
          <Preview found={found} columns={@columns}/>
        } else if not @is_covered {
          <p class="empty">"Everyone will be listed here, for you to check."</p>
        }
      </div>
      <footer>
        // Otherwise the focus would start on Show scores, and a stray Enter would press it.
        <button type="button" autofocus={@is_covered} on.click={on.close()}>"Cancel"</button>
        <button class="primary" disabled={@verdict is not :ready(_)}>"Start the show"</button>
      </footer>
    </form>
  </dialog.Dialog>
}

view Cover(on.lift) {
  <div class="cover">
    <p>"The scores are covered, in case the class can see this screen."</p>
    <button type="button" on.click={on.lift()}>"Show scores"</button>
  </div>
}

view Field(on.enter: Text) {
  <label>
    "Scores"
    <textarea
      aria-label="Scores"
      autofocus
      spellcheck="false"
      placeholder="Name, Quiz 1, Quiz 2\nAmara, 12, 17\nBen, 25, 21"
      value={@text}
      on.input={on.enter(value)}
    ></textarea>
    <small>
      "Paste from a spreadsheet, or drop a CSV file. Nothing is saved or sent anywhere."
    </small>
  </label>
}

view Choices(found: Sheet) {
  <div class="choices">
    <label>
      "Names"
      <select value={@columns.name} on.change={choose_names(value)}>
        <option value="">"None"</option><ColumnOptions found={found}/>
      </select>
    </label>
    <label>
      "First round" <select value={edit @columns.earlier}><ColumnOptions found={found}/></select>
    </label>
    <label>
      "Second round" <select value={edit @columns.later}><ColumnOptions found={found}/></select>
    </label>
    <label>
      "The worst cases"
      <select value={edit @worst}>
        <option value="low">"Score low"</option>
        <option value="high">"Score high"</option>
      </select>
    </label>
    <label>"Measured in" <input maxlength="20" value={edit @unit}/></label>
    <label>
      <input type="checkbox" checked={edit @columns.has_headings}/>"Top row is headings"
    </label>
  </div>
}

view ColumnOptions(found: Sheet) {
  for column in 0..found.width() {
    <option value="{column}">
      {found.heading(column, @columns.has_headings) else "Column {column + 1}"}
    </option>
  }
}

view Report(is_covered: Bool) {
  <div class="report" role="status">
    match @verdict {
      :blank => <p class="muted">
        "Give each person a line. Both rounds should be on the same scale."
      </p>
      :refused(problem) => <p class="danger">{problem.message()}</p>
      :ready(reading) => {
        found = reading.crowd
        rounds = if is_covered { "" } else { ", from {found.earlier_name} to {found.later_name}" }
        <p class="success">"Ready: {found.people.size} people{rounds}."</p>
        for omission in Omission.all {
          lines = reading.left_out.filter(it => it.1 == omission).map(it => it.0)
          if not lines.is_empty() { <p class="warning">{left_out_note(lines, omission)}</p> }
        }
      }
    }
    if @sheet is some(found) and not found.title_lines.is_empty() {
      <p class="muted">{titles_note(found.title_lines)}</p>
    }
  </div>
}

fn left_out_note(lines: [Size], omission: Omission) -> Text {
  "Left out, {omission.reason}: {if lines.size == 1 { "line" } else { "lines" }} {listed(lines)}."
}

fn titles_note(lines: [Size]) -> Text {
  if lines.size == 1 { "Line {lines[0]} is a title." } else { "Lines {listed(lines)} are titles." }
}

fn listed(lines: [Size]) -> Text {
  named = lines[..min(lines.size, max_lines_named)].map(it => "{it}").join(", ")
  if lines.size > max_lines_named {
    "{named} and {lines.size - max_lines_named} more"
  } else {
    named
  }
}
