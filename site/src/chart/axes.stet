// Where months and values go in a chart. Positions are percentages of its width and height.
import ../period { Period }

// The months from `from` up to `to`.
pub data Timeline { from: Int, to: Int } where from < to

pub fn Timeline.of_years(first: Period, last: Period) -> Timeline {
  Timeline { from: first.year() * 12, to: (last.year() + 1) * 12 }
}

// Where a month begins.
pub fn Timeline.x(self, month: Int) -> F64 { 100.0 * F64(month - @from) / F64(@to - @from) }

pub fn Timeline.middle(self, period: Period) -> F64 { (@x(period.start) + @x(period.end())) / 2.0 }

// Round years, few enough that their labels fit on a phone, and not at the very edge.
pub fn Timeline.years(self) -> List<Int> {
  count = (@to - @from) / 12
  step = [1, 2, 5, 10, 20, 50].first_where(step => count <= step * 7) else 100
  var years = List<Int>()
  for year in (@from / 12).ceil_div(step) * step..@to / 12 by step { years.push(year) }
  years.filter(year => @x(year * 12) <= 96.0)
}

// A logarithmic scale, on which equal slopes are equal percentage changes. So rescaling a fragment
// only slides it up or down.
pub data Scale { low: F64, high: F64 }

pub fn Scale.around(values: [F64]) -> Scale {
  (low, high) = (values.min() else 100.0, values.max() else 100.0)
  margin = max((high / low).pow(0.07), 1.002)
  Scale { low: low / margin, high: high * margin }
}

// Leaves room on top, so that a line has the same shape on both scales if it fits on the other.
pub fn Scale.as_tall_as(self, other: Scale) -> Scale {
  Scale { low: @low, high: max(@high, @low * other.high / other.low) }
}

pub fn Scale.y(self, value: F64) -> F64 { 100.0 * (@high / value).ln() / (@high / @low).ln() }

pub data Tick { key label: Text, y: F64 }

pub fn Scale.ticks(self) -> List<Tick> {
  values = if @high / @low < 6.0 { @even_values() } else { @decade_values() }
  values
    .filter(value => @low <= value <= @high)
    .map(value => Tick { label: short(value), y: @y(value) })
}

// The smallest round number that's at least `rough`.
pub fn round_step(rough: F64) -> F64 {
  unit = 10.0.pow(rough.log10().floor())
  unit * ([1.0, 2.0, 2.5, 5.0].first_where(size => size * unit >= rough) else 10.0)
}

fn Scale.even_values(self) -> List<F64> {
  step = round_step((@high - @low) / 7.0)
  List.filled_by(9, index => ((@low / step).floor() + F64(index)) * step)
}

fn Scale.decade_values(self) -> List<F64> {
  first = @low.log10().floor()
  count = (@high.log10() - first).ceil().to_int_clamped(1, 700)
  stride = count.ceil_div(7)
  sizes: List<F64> = if count <= 3 { [1.0, 2.0, 5.0] } else { [1.0] }
  List
    .filled_by(count / stride + 1, index => 10.0.pow(first + F64(index * stride)))
    .flat_map(power => sizes.map(size => size * power))
}

// Six digits are enough for a tick, and drop the noise of float arithmetic.
fn short(value: F64) -> Text {
  value.to_fixed((5.0 - value.log10().floor()).to_int_clamped(0, 100)).without_trailing_zeros()
}

pub data Spot { x: F64, y: F64 }

// An SVG path through the spots, which lifts the pen at each none. A spot by itself becomes a dot.
pub fn path_through(spots: [Spot?]) -> Text {
  var path = "", is_drawing = false
  for spot in spots {
    if spot is some(Spot { x, y }) {
      place = "{x.to_fixed(2)} {y.to_fixed(2)}"
      path.add(if is_drawing { "L{place}" } else { "M{place}h0" })
    }

    is_drawing = spot is not none
  }

  path
}
