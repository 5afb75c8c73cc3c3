// What the theater shows in each scene, worked out as plain values for the views to draw.
import ../rules/crowd { Round }
import ../rules/selection
import ../rules/show { Show }
import ./axis { Axis }
import ./figure { Mood, Role }
import ./layout { Area, Band, Spot }

pub const height = 680.0
pub const full_width = 960.0

// A phone gets a narrower theater, so that the people in it aren't too small.
pub const narrow_width = 520.0

// One person in one round. `home` is their place in the crowd, and `seat` is one on the stage.
pub data Actor { key id: Size, role: Role, mood: Mood, home: Spot, seat: Spot? }

pub const crowd_band = Band { top: 275.0, height: 290.0 }
pub const line_y = crowd_band.top + crowd_band.height

pub fn actors(show: Show, round: Round, axis: Axis) -> List<Actor> {
  homes = layout.stack(show.crowd.scores(round), axis, crowd_band)
  seats = seat_patients(show, axis.width)
  cast = roles(show)
  List.filled_by(homes.size, id => {
    Actor { id, role: cast[id], mood: mood(cast[id]), home: homes[id], seat: seats.get(id) }
  })
}

pub fn roles(show: Show) -> List<Role> {
  picked = show.selection()
  var cast = List.filled(show.crowd.people.size, Role.onlooker)
  for person in picked.tied { cast[person.id] = :tied }
  for person in picked.stage { cast[person.id] = :patient }
  cast
}

fn mood(role: Role) -> Mood {
  if role == :onlooker { :calm } else { :ailing }
}

// The wide theater leaves room on the left for the doctor.
pub fn stage_area(width: F64) -> Area {
  (left, right) = if width < full_width { (36.0, 36.0) } else { (165.0, 55.0) }
  Area { left, top: 66.0, width: width - left - right, height: 144.0 }
}

fn seat_patients(show: Show, width: F64) -> Map<Size, Spot> {
  Map.of(seat_group(selection.ids(show.selection().stage), stage_area(width)), it => it)
}

fn seat_group(ids: [Size], area: Area) -> List<(Size, Spot)> {
  spots = layout.seat(ids.size, area)
  List.filled_by(ids.size, place => (ids[place], spots[place]))
}

// How many people stand in the column at `x`, or in one that's worse.
pub fn seats_through(show: Show, axis: Axis, x: F64) -> Size {
  edge = axis.column_at(x)
  columns = show.crowd.scores(show.first()).map(it => axis.column_of(it))
  columns.count(it => if show.crowd.worst == :high { it >= edge } else { it <= edge })
}
