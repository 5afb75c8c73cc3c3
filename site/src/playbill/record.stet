// The record of the class's tosses, which stops them from quoting just the best one.
import fields
import extra/data_table
import ../rules/results
import ../rules/show { Show }
import ../words

pub data Line { number: Int, people: Int, gap: Text }

pub Line is fields.Fields

const columns = [
  data_table.column("number", "Toss", sortable: false, width: 60),
  data_table.column("people", "People", sortable: false, width: 80),
  data_table.column("gap", "The cure", sortable: false, width: 130),
]

pub view Record(show: Show) {
  // After Back, the toss that's on may not be the last in the list.
  if show.is_sealed() or show.number_on_record < show.record.size {
    <p><strong>"This is toss {show.number_on_record}."</strong></p>
  }
  if not show.is_sealed() { <Tosses show={show}/> }
  if show.record.size >= 2 {
    <p class="aside">"Picking the best toss is the doctor's trick again."</p>
  }
}

fn lines(show: Show) -> List<Line> {
  results.of_tosses(show).map(it => Line {
    number: it.number,
    people: it.people,
    gap: it.gap.map(words.gap) else "not opened",
  })
}

view Tosses(show: Show) {
  live table = data_table.table(lines(show), it => "{it.number}", columns, is_paged: false)

  // The story is read aloud as it changes, which a long list shouldn't be.
  <data_table.Table
    class="record"
    table={@table}
    label="Every toss so far"
    cards={false}
    aria-live="off"
    follow={show.record.size}
  />
}
