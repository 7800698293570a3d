// The last two steps: taking inflation out of a series, and setting its base to 100.
import ./figures { Figures, level_unit }
import ./period { Period }
import ./point { Point }
import ./ratio { Ratio }

// Divides a point by general prices over the very months that it has. If one of those has no
// figure, the real value is unknown.
pub fn real_value(point: Point, prices: Figures) -> Ratio? {
  require not point.parts.is_empty()
  claim (result is none) == point.parts.any(part => prices.level_at(part.month) is none)
  claim if result is some(real) {
    real.is_fraction(
      point.value.top.value() * point.parts.size * level_unit,
      point.value.bottom.value() * point.parts.sum(part => prices.level_at(part.month) else 0),
    )
  }

  var total = 0
  for part in point.parts { total += try prices.level_at(part.month) }
  point.value.over(Ratio(total, point.parts.size * level_unit))
}

// What a group's values are multiplied by, so that they average 100 over `period`.
pub data Base { period: Period, nominal: Ratio, real: Ratio? }

// `points` are those of one group. The base is the year that's asked for, if they have all of it,
// and otherwise their first complete period. Where there are real values, it's among those, so that
// the two lines cross at 100.
pub fn base_for(points: [Point], year: Int?) -> Base? {
  usable = preferring(preferring(points, point => point.real is not none), Point.is_complete)
  first = try usable.first()
  in_year = usable.filter(point => point.period.year() == year and point.is_complete())
  if in_year.size * first.period.interval.months == 12 {
    base_over(in_year, Period.containing(in_year[0].period.start, :year))
  } else {
    base_over(usable[..1], first.period)
  }
}

fn preferring(points: [Point], is_wanted: fn(Point) -> Bool) -> List<Point> {
  if points.any(is_wanted) { points.filter(is_wanted) } else { points.list() }
}

fn base_over(points: [Point], period: Period) -> Base {
  hundred = Ratio(100, 1)
  reals = points.filter_map(point => point.real)
  Base {
    period,
    nominal: hundred.over(ratio.mean(points.map(point => point.value))),
    real: if reals.is_empty() { none } else { hundred.over(ratio.mean(reals)) },
  }
}

pub fn rebased(take point: Point, base: Base) -> Point {
  claim result.value.is_written_product(point.value, base.nominal)
  claim result.period == point.period
    and result.group == point.group
    and result.parts == point.parts

  real = if point.real is some(value) and base.real is some(scale) {
    value.times(scale)
  } else {
    none
  }

  Point { ..point, value: point.value.times(base.nominal), real }
}
