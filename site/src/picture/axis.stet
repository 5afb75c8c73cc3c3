// A number line across the picture, divided into columns for people to stand in.
import ../rules/crowd { Amount }

const max_columns = 36.0
const margin = 26.0

// The first column is centered on `first * step`, and each of the others is one `step` further on.
pub type Axis { first: Int, step: F64, pub readonly columns: Size, pub readonly width: F64 }
  where columns >= 1

pub data Tick { x: F64, key label: Text }

pub fn to_float(amount: Amount) -> F64 { F64.from_decimal(amount.units, -Amount.places) }

// No column is narrower than `grain`, since that would leave gaps where no value could fall.
pub fn Axis.new(low: F64, high: F64, grain: F64, width: F64) -> Axis {
  step = round_step(max((high - low) / max_columns, grain))
  (first, last) = (nearest(low / step), nearest(high / step))
  Axis { first, step, columns: last - first + 1, width }
}

pub fn Axis.for_scores(scores: [Amount], width: F64) -> Axis {
  (low, high) = (scores.min() else 0, scores.max() else 0)
  grain = if scores.all(is_integer) { 1.0 } else { to_float(Amount.units(1)) }
  Axis(to_float(low), to_float(high), grain, width)
}

pub fn Axis.column_width(self) -> F64 { (@width - 2.0 * margin) / F64(@columns) }

pub fn Axis.column_x(self, column: Int) -> F64 { margin + (F64(column) + 0.5) * @column_width() }

pub fn Axis.x(self, amount: Amount) -> F64 {
  @column_x(0) + (to_float(amount) / @step - F64(@first)) * @column_width()
}

pub fn Axis.column_of(self, amount: Amount) -> Int { nearest(to_float(amount) / @step) - @first }

// Beyond the ends of the line, this is less than 0 or at least `columns`.
pub fn Axis.column_at(self, x: F64) -> Int { nearest((x - @column_x(0)) / @column_width()) }

// Labels as many round numbers as there's room for.
pub fn Axis.ticks(self) -> List<Tick> {
  labels = List.filled_by(@columns, column => label(F64(@first + column) * @step))
  room = 14.0 + 9.0 * F64(labels.map(it => it.size).max() else 0)
  stride = [1, 2, 5, 10].first_where(n => F64(n) * @column_width() >= room) else 20

  var ticks = List<Tick>()
  for column, text in labels {
    if (@first + column) % stride == 0 { ticks.push(Tick { x: @column_x(column), label: text }) }
  }

  ticks
}

// Returns the first of 1, 2 and 5 times a power of ten that's at least `least`.
fn round_step(least: F64) -> F64 {
  power = F64.from_decimal(1, nearest(least.log10().floor()))
  [1.0, 2.0, 5.0].map(it => it * power).first_where(it => it >= least) else (10.0 * power)
}

fn label(value: F64) -> Text {
  crowd.plain(Amount.from_float(value, :half_even) else panic("a tick is close to a score"))
}

fn nearest(value: F64) -> Int { value.round().to_int_clamped() }

fn is_integer(amount: Amount) -> Bool { amount.round(0, :down) == amount }
