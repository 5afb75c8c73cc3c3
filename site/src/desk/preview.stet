// Every row of a teacher's sheet, as the show will take it.
import fields
import extra/data_table
import ../rules/crowd
import ../rules/sheet/columns { Columns }
import ../rules/sheet/reading { ListedRow }
import ../rules/sheet/sheet { Sheet }

pub data Line {
  line: Int,
  name: Text,
  earlier: Text = "",
  later: Text = "",
  left_out: Text? = none,
}

pub Line is fields.Fields

fn as_line(row: ListedRow) -> Line {
  match row.taken {
    :person(person) => Line {
      line: row.line,
      name: person.name,
      earlier: crowd.plain(person.earlier),
      later: crowd.plain(person.later),
    }
    :left_out(omission) => Line {
      line: row.line,
      name: "",
      left_out: "Left out, {omission.reason}",
    }
  }
}

pub view Preview(found: Sheet, columns: Columns) {
  live rounds = reading.round_names(found, columns)
  live headings = [
    data_table.column("line", "Line", sortable: false, width: 48),
    data_table.column("name", "Name", sortable: false),
    data_table.column("earlier", @rounds.0, sortable: false, width: 80, numeric: true),
    data_table.column("later", @rounds.1, sortable: false, width: 80, numeric: true),
  ]
  live table = data_table.table(
    reading.list_rows(found, columns).map(as_line),
    it => "{it.line}",
    @headings,
    is_paged: false,
  )

  <data_table.Table class="preview" table={@table} label="Preview" cards={false}>
    view cell(row, field) {
      match (field, row.left_out) {
        ("line", _) => "{row.line}"
        ("name", some(note)) => <em class="warning">{note}</em>
        else => "{@table.cell_text(row, field)}"
      }
    }
  </data_table.Table>
}
