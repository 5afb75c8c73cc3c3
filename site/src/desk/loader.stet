// The dialog in which a teacher loads two rounds of scores.
import uploads
import widgets/dialog
import ../rules/sheet/sheet { Sheet }
import ../state
import ./choices { Choices }
import ./form
import ./preview { Preview }
import ./report { Report }

const example: Str = embed "example.csv"

// The largest crowd takes far less than this, and a huge file would freeze the text field.
const max_file_bytes = 1_000_000

fn agrees_to_replace() -> Bool {
  await dialog.confirm(
    "Replace the scores in the form?",
    detail: "The file will take their place, and there's no undo.",
    accept: "Replace them",
    decline: "Keep them",
    is_destructive: true,
  )
}

pub view Loader(on.close) {
  var file_problem: Text? = none

  // The dialog may be on a projector. This starts afresh each time that it opens.
  var is_covered = not form.text.is_blank()

  // The choices are covered too, since a person's row may have been taken for their headings.
  live shown: Sheet? = if @is_covered { none } else { form.sheet }

  fn enter(typed: Str) {
    @file_problem = none
    form.set_text(typed)
  }

  action open_file(files: List<File>) {
    restart if running

    file = files.first() else return
    if Files.size(file) > max_file_bytes {
      @file_problem = "That file is too large to be a list of scores."
    } else if await Files.read_text(file) is some(contents) {
      if form.text.is_blank() or await agrees_to_replace() { enter(contents) }
    } else {
      @file_problem = "That file can't be read. Save it as “CSV UTF-8”, or paste its cells here."
    }
  }

  fn submit() {
    :ready(reading) = form.verdict else return
    state.load(reading.crowd)
    on.close()
  }

  <dialog.Dialog
    class="loader"
    class.covered={@is_covered}
    aria-label="Load scores"
    on.close={on.close()}
  >
    <form on.submit={submit()}>
      <h2>"Load two rounds of scores"</h2>
      <div class="panes">
        <div class="entry">
          <uploads.DropZone class="source" on.files={open_file(value)}>
            if @is_covered {
              <Cover on.lift={@is_covered = false}/>
            } else {
              <Field on.enter={enter(value)}/>
            }
            <div class="row">
              <uploads.FileButton
                class="small"
                accept=".csv,.tsv,.txt"
                multiple={false}
                on.files={open_file(value)}
              >
                "Choose a file"
              </uploads.FileButton>
              if form.text.is_blank() {
                <button type="button" class="small" on.click={enter(example)}>
                  "Try a made-up quiz"
                </button>
              }
            </div>
          </uploads.DropZone>
          if @file_problem is some(problem) { <p class="alert danger" role="alert">{problem}</p> }
          if @shown is some(found) { <Choices found={found}/> }
          <Report is_covered={@is_covered}/>
        </div>
        if @shown is some(found) {
          <Preview found={found} columns={form.columns}/>
        } else if not @is_covered {
          <p class="empty">"Everyone will be listed here, for you to check."</p>
        }
      </div>
      <footer>
        // Otherwise the focus would start on Show scores, and a stray Enter would press it.
        <button type="button" autofocus={@is_covered} on.click={on.close()}>"Cancel"</button>
        <button class="primary" disabled={form.verdict is not :ready(_)}>"Start the show"</button>
      </footer>
    </form>
  </dialog.Dialog>
}

view Cover(on.lift) {
  <div class="cover">
    <p>"The scores are covered, in case the class can see this screen."</p>
    <button type="button" on.click={on.lift()}>"Show scores"</button>
  </div>
}

view Field(on.enter: Text) {
  <label>
    "Scores"
    <textarea
      aria-label="Scores"
      autofocus
      spellcheck="false"
      placeholder="Name, Quiz 1, Quiz 2\nAmara, 12, 17\nBen, 25, 21"
      value={form.text}
      on.input={on.enter(value)}
    ></textarea>
    <small>
      "Paste from a spreadsheet, or drop a CSV file. Nothing is saved or sent anywhere."
    </small>
  </label>
}
