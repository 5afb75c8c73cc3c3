// What Load scores says of the sheet: whether it's ready, and which lines aren't people.
import ../rules/sheet/reading { Omission }
import ./form

const max_lines_named = 12

pub view Report(is_covered: Bool) {
  <div class="report" role="status">
    match form.verdict {
      :blank => <p class="muted">
        "Give each person a line. Both rounds should be on the same scale."
      </p>
      :refused(problem) => <p class="danger">{problem.message()}</p>
      :ready(reading) => {
        found = reading.crowd
        rounds = if is_covered { "" } else { ", from {found.earlier_name} to {found.later_name}" }
        <p class="success">"Ready: {found.people.size} people{rounds}."</p>
        for omission in Omission.all {
          lines = reading.left_out.filter(it => it.1 == omission).map(it => it.0)
          if not lines.is_empty() { <p class="warning">{left_out_note(lines, omission)}</p> }
        }
      }
    }
    if form.sheet is some(found) and not found.title_lines.is_empty() {
      <p class="muted">{titles_note(found.title_lines)}</p>
    }
  </div>
}

fn left_out_note(lines: [Size], omission: Omission) -> Text {
  "Left out, {omission.reason}: {if lines.size == 1 { "line" } else { "lines" }} {listed(lines)}."
}

fn titles_note(lines: [Size]) -> Text {
  if lines.size == 1 { "Line {lines[0]} is a title." } else { "Lines {listed(lines)} are titles." }
}

fn listed(lines: [Size]) -> Text {
  named = lines[..min(lines.size, max_lines_named)].map(it => "{it}").join(", ")
  if lines.size > max_lines_named {
    "{named} and {lines.size - max_lines_named} more"
  } else {
    named
  }
}
