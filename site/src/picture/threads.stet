// A thread from each person's first score to their second, and a rope for each group's average.
import ../rules/crowd
import ../rules/show { Show }
import ./axis { Axis }
import ./plan { Average }

const top = plan.upper_line_y
const bottom = plan.lower_line_y

// `spotlit` is the person under the pointer.
pub view Threads(show: Show, axis: Axis, spotlit: Size?) {
  live roles = plan.roles(show)

  <g class="threads">
    for id, person in show.crowd.people key id {
      role = @roles.get(id) else continue
      <line
        class="thread role-{role.name}"
        class.spotlit={spotlit == id}
        x1={axis.x(person.score(show.first()))}
        y1={top}
        x2={axis.x(person.score(show.second()))}
        y2={bottom}
        pathLength="1"
      />
    }
  </g>
}

pub view Averages(show: Show, axis: Axis) {
  live averages = plan.averages(show)
  live befores = tags(@averages.map(it => it.outcome.before), axis)
  live afters = tags(@averages.map(it => it.outcome.after), axis)

  // The labels are drawn last, so that neither rope can cross one.
  for average in @averages {
    <g class="average role-{average.role.name}"><Rope average={average} axis={axis}/></g>
  }
  for i, average in @averages {
    <g class="average role-{average.role.name}">
      <Label tag={@befores[i]} y={top + 15.0}/>
      <Label tag={@afters[i]} y={bottom - 15.0}/>
    </g>
  }
}

view Rope(average: Average, axis: Axis) {
  live ends = [average.outcome.before, average.outcome.after].map(it => point_to(it, axis))
  live path = "M{@ends[0]} {top}L{@ends[1]} {bottom}"

  <path class="rope-edge" d={@path}/>
  <path class="rope" d={@path}/>
}

// If the later scores are far finer than the earlier, rounding can put their average beyond the end
// of the line. Its tag stays in the picture, so its rope does too.
fn point_to(average: crowd.Amount, axis: Axis) -> F64 {
  axis.x(average).clamp(16.0, axis.width - 16.0)
}

data Tag { text: Text, x: F64, width: F64 }

// Each tag is centered on its average, unless two would overlap. Then both step aside, and if
// that would take one out of the picture, they move back in together.
fn tags(averages: [crowd.Amount], axis: Axis) -> List<Tag> {
  var placed = averages.map(average => {
    text = "avg {crowd.plain(average)}"
    width = 14.0 + 8.6 * F64(text.size)
    Tag { text, x: axis.x(average).clamp(width / 2.0, axis.width - width / 2.0), width }
  })

  [a, b] = placed else return placed
  overlap = max((a.width + b.width) / 2.0 + 8.0 - (a.x - b.x).abs(), 0.0)
  shift = if a.x <= b.x { overlap / 2.0 } else { -overlap / 2.0 }
  (a_x, b_x) = (a.x - shift, b.x + shift)
  left = min(a_x - a.width / 2.0, b_x - b.width / 2.0)
  right = max(a_x + a.width / 2.0, b_x + b.width / 2.0)
  inward = max(-left, 0.0) - max(right - axis.width, 0.0)
  [Tag { ..a, x: a_x + inward }, Tag { ..b, x: b_x + inward }]
}

view Label(tag: Tag, y: F64) {
  <rect x={tag.x - tag.width / 2.0} y={y - 11.0} width={tag.width} height="22" rx="11"/>
  <text x={tag.x} y={y}>{tag.text}</text>
}
