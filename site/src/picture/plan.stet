// What the theater shows in each scene, worked out as plain values for the views to draw.
import ../rules/crowd { Round }
import ../rules/results { Outcome }
import ../rules/selection
import ../rules/show { Show }
import ./axis { Axis }
import ./figure { Mood, Role }
import ./layout { Area, Band, Spot }
import ./placards

pub const height = 680.0
pub const full_width = 960.0

// A phone gets a narrower theater, so that the people in it aren't too small.
pub const narrow_width = 520.0

// One person in one round. `home` is their place in the crowd, and `seat` is one on the stage.
pub data Actor { key id: Size, role: Role, mood: Mood, home: Spot, seat: Seat? }

// `name` is what the placard says.
pub data Seat { spot: Spot, name: Text }

pub fn Actor.spot(self) -> Spot { @seat?.spot else @home }

pub data Average { key role: Role, outcome: Outcome }

// While the second round is sealed, the first has the floor to itself.
pub const lone_line_y = 545.0
pub const upper_line_y = 384.0
pub const lower_line_y = 506.0
const crowd_top = 240.0

// Both rounds share one scale, so that a thread's slant is a person's change. A sealed round is
// left out, or it would shape the columns from which the class hooks people.
pub fn scale(show: Show, width: F64) -> Axis {
  Axis.for_scores(show.rounds_seen().flat_map(round => show.crowd.scores(round)), width)
}

pub fn line_y(show: Show, round: Round) -> F64 {
  if show.is_sealed() { return lone_line_y }
  if round == show.first() { upper_line_y } else { lower_line_y }
}

// A title goes on the side of its line that the crowd doesn't, beyond the averages' tags.
pub fn title_y(show: Show, round: Round) -> F64 {
  line_y(show, round) + (if round == show.first() { 40.0 } else { -40.0 })
}

fn band(show: Show, round: Round) -> Band {
  if round == show.first() {
    return Band { top: crowd_top, height: line_y(show, round) - crowd_top }
  }

  Band { top: lower_line_y + 24.0, height: upper_line_y - crowd_top, is_hanging: true }
}

pub fn actors(show: Show, round: Round, axis: Axis) -> List<Actor> {
  other_round = if show.is_sealed() { [] } else { show.crowd.scores(round.other()) }
  homes = layout.stack(show.crowd.scores(round), other_round, axis, band(show, round))
  seats = if round == show.first() { seat_patients(show, axis.width) } else { Map<Size, Seat>() }
  cast = roles(show)
  List.filled_by(homes.size, id => {
    feeling = mood(show, id, cast[id])
    Actor { id, role: cast[id], mood: feeling, home: homes[id], seat: seats.get(id) }
  })
}

pub fn roles(show: Show) -> List<Role> {
  picked = show.selection()
  var cast = List.filled(show.crowd.people.size, Role.onlooker)
  for person in picked.tied { cast[person.id] = :tied }
  for person in picked.stage { cast[person.id] = :patient }
  if show.groups() is some(groups) {
    for id in groups.untreated { cast[id] = :untreated }
  } else if show.act() == :trick {
    for id in results.best_cases(show) { cast[id] = :best }
  }

  cast
}

fn mood(show: Show, id: Size, role: Role) -> Mood {
  if role is :onlooker | :tied { return :calm }
  if show.is_sealed() { return :ailing }
  gain = show.crowd.gain(id, show.first())
  if gain > 0 { :glad } else if gain < 0 { :glum } else { :calm }
}

// The averages of each group that the scene is about.
pub fn averages(show: Show) -> List<Average> {
  cast = roles(show)
  [Role.patient, Role.untreated, Role.best].filter_map(role => {
    ids = show.crowd.ids().filter(id => cast[id] == role)
    Average { role, outcome: try results.outcome(show.crowd, ids, show.first()) }
  })
}

// The wide theater leaves room on the left for the doctor.
pub fn stage_area(width: F64) -> Area {
  (left, right) = if width < full_width { (36.0, 36.0) } else { (165.0, 55.0) }
  Area { left, top: 66.0, width: width - left - right, height: 144.0 }
}

// In a trial, the treated stand on the left and the untreated on the right.
fn seat_patients(show: Show, width: F64) -> Map<Size, Seat> {
  (left, right) = stage_area(width).halves()
  seated = match show.groups() {
    some(groups) => seat_group(groups.treated, left) + seat_group(groups.untreated, right)
    none => seat_group(selection.ids(show.selection().stage), stage_area(width))
  }

  names = placards.shorten(seated.map(it => show.crowd.people[it.0].name))
  var seats = Map<Size, Seat>()
  for i, (id, spot) in seated { seats[id] = Seat { spot, name: names[i] } }
  seats
}

fn seat_group(ids: [Size], area: Area) -> List<(Size, Spot)> {
  spots = layout.seat(ids.size, area)
  List.filled_by(ids.size, place => (ids[place], spots[place]))
}

// How many people stand in the column at `x`, or in one that's worse.
pub fn seats_through(show: Show, axis: Axis, x: F64) -> Size {
  edge = axis.column_at(x)
  columns = show.crowd.scores(show.first()).map(it => axis.column_of(it))
  columns.count(it => if show.crowd.worst == :high { it >= edge } else { it <= edge })
}
