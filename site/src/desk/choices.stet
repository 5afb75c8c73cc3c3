// The teacher's say in how a sheet is read.
import ../rules/sheet/sheet { Sheet }
import ./form

pub view Choices(found: Sheet) {
  <div class="choices">
    <label>
      "Names"
      <select value={form.columns.name} on.change={form.choose_names(value)}>
        <option value="">"None"</option><ColumnOptions found={found}/>
      </select>
    </label>
    <label>
      "First round"
      <select value={form.columns.earlier} on.change={form.choose_earlier(value)}>
        <ColumnOptions found={found}/>
      </select>
    </label>
    <label>
      "Second round"
      <select value={form.columns.later} on.change={form.choose_later(value)}>
        <ColumnOptions found={found}/>
      </select>
    </label>
    <label>
      "The worst cases"
      <select value={form.worst} on.change={form.set_worst(value)}>
        <option value="low">"Score low"</option>
        <option value="high">"Score high"</option>
      </select>
    </label>
    <label>
      "Measured in" <input maxlength="20" value={form.unit} on.input={form.set_unit(value)}/>
    </label>
    <label>
      <input
        type="checkbox"
        checked={form.columns.has_headings}
        on.change={form.set_has_headings(checked)}
      />
      "Top row is headings"
    </label>
  </div>
}

view ColumnOptions(found: Sheet) {
  for column in 0..found.width() {
    <option value="{column}">
      {found.heading(column, form.columns.has_headings) else "Column {column + 1}"}
    </option>
  }
}
