// The scoreboard of bottles, which keeps the wrong calls and the trials that were called off.
import fields
import extra/data_table
import ../rules/scoreboard { Entry }
import ../rules/trial
import ../words

pub data Line { number: Int, people: Int, gap: Text, count: Text, call: Text, label: Text }

pub Line is fields.Fields

const columns = [
  data_table.column("number", "No.", sortable: false),
  data_table.column("people", "People", sortable: false),
  data_table.column("gap", "Gap", sortable: false),
  data_table.column("count", "Of {trial.repeats}", sortable: false, numeric: true),
  data_table.column("call", "Call", sortable: false),
  data_table.column("label", "Label", sortable: false),
]

fn line(number: Int, entry: Entry) -> Line {
  (call, label): (Str, Str) = match entry.ending {
    :on_trial => ("on trial", "")
    :called_off => ("called off", "")
    :read(call, contents) => (call.label, contents.label)
  }

  gap = entry.gap.map(words.gap) else ""
  count = entry.as_far_ahead.map(it => "{it}") else ""
  Line { number, people: entry.people, gap, count, call, label }
}

pub view Scoreboard(entries: [Entry]) {
  live lines = List.filled_by(entries.size, i => line(i + 1, entries[i]))
  live table = data_table.table(@lines, it => "{it.number}", columns, is_paged: false)

  // The story is read aloud as it changes, which a long list shouldn't be.
  <data_table.Table
    class="scoreboard"
    table={@table}
    label="Every bottle so far"
    cards={false}
    aria-live="off"
    follow={entries.size}
  />
}
