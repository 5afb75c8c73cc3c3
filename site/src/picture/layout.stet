// Where everyone stands: in columns along a number line, or in rows on the stage.
import ../rules/crowd { Amount }
import ./axis { Axis }

// A figure's size at a scale of 1. Rows may overlap, as long as this much of each face shows.
const figure_width = 27.0
const figure_height = 52.0
const face_height = 23.0

// On the stage, a figure also needs room for a placard, a name and a cure on its head.
const seat_width = 50.0
const seat_height = 90.0
const name_height = 13.0
const aisle_width = 44.0

// `x` and `y` are where the feet are.
pub data Spot { x: F64, y: F64, scale: F64 }

pub data Area { left: F64, top: F64, width: F64, height: F64 }

pub fn Area.center(self) -> F64 { @left + @width / 2.0 }

pub fn Area.halves(self) -> (Area, Area) {
  width = (@width - aisle_width) / 2.0
  (Area { ..self, width }, Area { ..self, left: @left + width + aisle_width, width })
}

// A crowd piles up from the bottom of its band of the picture, or hangs down from the top.
pub data Band { top: F64, height: F64, is_hanging: Bool = false }

// Returns a spot for each score. In a column, a later person is lower in the picture, so drawing
// them in order puts each in front of the last.
// They're packed just as `other_round` would be, so that the two shapes can be compared.
pub fn stack(scores: [Amount], other_round: [Amount], axis: Axis, band: Band) -> List<Spot> {
  columns = in_columns(scores, axis)
  tallest = (columns + in_columns(other_round, axis)).map(it => it.size).max() else 0
  packing = pack(tallest, axis.column_width(), band.height)
  var spots = List.filled(scores.size, Spot { x: 0.0, y: 0.0, scale: 0.0 })
  for column, ids in columns {
    for i, id in ids {
      from_line = if band.is_hanging { i } else { ids.size - 1 - i }
      spots[id] = packing.spot(from_line, ids.size, axis.column_x(column), band)
    }
  }

  spots
}

fn in_columns(scores: [Amount], axis: Axis) -> List<List<Size>> {
  var columns = List.filled(axis.columns, List<Size>())
  for id, score in scores { columns[axis.column_of(score)].push(id) }
  columns
}

type Packing { scale: F64, abreast: Int, row_gap: F64 }

// Shrinks the figures until the tallest column fits.
fn pack(tallest: Size, width: F64, height: F64) -> Packing {
  var scale = min(1.3, width / figure_width)
  loop {
    abreast = (width / (figure_width * scale) - 0.35).to_int_clamped(1, max(tallest, 1))
    gaps = max(tallest.ceil_div(abreast) - 1, 1)
    row_gap = min((height - figure_height * scale) / F64(gaps), 0.8 * figure_height * scale)
    if row_gap >= face_height * scale { return Packing { scale, abreast, row_gap } }
    scale *= 0.96
  }
}

fn Packing.spot(self, place: Int, count: Size, center: F64, band: Band) -> Spot {
  row = place / @abreast
  x = center + from_middle(place, count, @abreast) * figure_width * @scale
  y = if band.is_hanging {
    band.top + figure_height * @scale + F64(row) * @row_gap
  } else {
    band.top + band.height - F64(row) * @row_gap
  }

  Spot { x, y, scale: @scale }
}

// Returns `count` spots in centered rows that don't overlap, as large as the area allows.
pub fn seat(count: Size, area: Area) -> List<Spot> {
  if count == 0 { return [] }
  rows = List.filled_by(count, i => i + 1).max_by(it => seat_scale(count, it, area)) else 1
  (abreast, scale) = (count.ceil_div(rows), seat_scale(count, rows, area))
  List.filled_by(count, place => Spot {
    x: area.center() + from_middle(place, count, abreast) * seat_width * scale,
    y: area.top + area.height - (name_height + F64(place / abreast) * seat_height) * scale,
    scale,
  })
}

fn seat_scale(count: Size, rows: Int, area: Area) -> F64 {
  min(
    area.width / (F64(count.ceil_div(rows)) * seat_width),
    area.height / (F64(rows) * seat_height),
  )
}

// How many places someone is from the middle of their row. The last row may be short.
fn from_middle(place: Int, count: Size, abreast: Int) -> F64 {
  in_row = min(abreast, count - place / abreast * abreast)
  F64(place % abreast) - F64(in_row - 1) / 2.0
}
