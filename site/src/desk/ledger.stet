// A table of everyone's scores, so that the class can check the doctor's sums.
import fields
import extra/data_table
import widgets/dialog
import ../picture/figure { Role }
import ../picture/plan
import ../rules/bottle { Bottle }
import ../rules/crowd { Amount }
import ../rules/scene { Act }
import ../rules/show { Show }
import ../words

// `second` and `gain` are left out while they're sealed, or sorting by them would give them away.
// So is `without`, until a bottle's label is read.
pub data Line {
  ticket: Int,
  name: Text,
  place: Text,
  first: Amount,
  second: Amount?,
  gain: Amount?,
  without: Amount?,
}

pub Line is fields.Fields

table place(role: Role, is_cure_given: Bool, act: Act) -> Str {
  :patient   | true  | :bottle => "Drank the bottle"
  :patient   | true  | _       => "Given the cure"
  :patient   | false | _       => "On stage"
  :untreated | _     | _       => "Given nothing"
  :tied      | _     | _       => "Tied, stayed down"
  :best      | _     | _       => "Among the best"
  :onlooker  | _     | _       => "In the crowd"
}

// Lists the worst cases first.
fn lines(show: Show, revealed: Bottle?) -> List<Line> {
  (picked, roles) = (show.selection(), plan.roles(show))
  (picked.stage + picked.rest).map(candidate => {
    person = show.crowd.people[candidate.id]
    Line {
      ticket: candidate.ticket,
      name: person.name,
      place: place(roles[candidate.id], show.is_cure_given(), show.act()),
      first: person.score(show.first()),
      second: if show.is_sealed() { none } else { person.score(show.second()) },
      gain: if show.is_sealed() { none } else { show.crowd.gain(candidate.id, show.first()) },
      without: revealed.map(it => it.without[candidate.id]),
    }
  })
}

pub view Ledger(show: Show, revealed: Bottle?, on.close) {
  live columns = [
    data_table.column("name", "Name"),
    data_table.column("place", "Where"),
    data_table.column("ticket", "Ticket"),
    data_table.column("first", show.crowd.round_name(show.first())),
    data_table.column("second", show.crowd.round_name(show.second())),
    data_table.column("gain", "Change"),
    data_table.column("without", "Without the bottle", hidden: revealed is none),
  ]
  live table = data_table.table(lines(show, revealed), it => "{it.ticket}", @columns)

  <dialog.Dialog class="ledger" aria-label="The ledger" on.close={on.close()}>
    <header>
      <h2>"The ledger"</h2>
      <button autofocus on.click={on.close()}>"Close"</button>
    </header>
    <data_table.Table
      table={@table}
      label="Everyone's scores"
      cards={false}
      style.max-height="62dvh"
    >
      view cell(line, field) {
        match field {
          "first" => "{crowd.plain(line.first)}"
          "second" => "{line.second.map(crowd.plain) else "sealed"}"
          "gain" => "{line.gain.map(words.change) else "sealed"}"
          "without" => "{line.without.map(crowd.plain) else "sealed"}"
          else => "{@table.cell_text(line, field)}"
        }
      }
    </data_table.Table>
    <data_table.Footer table={@table}/>
  </dialog.Dialog>
}
