// The last two steps: taking inflation out of a series, and setting its base to 100.
import ./figures { Figures, level_unit }
import ./fraction { Fraction, average, total, whole }
import ./period { Period }
import ./point {
  Part, Point, has_each_period_once, is_scaled_mean, moves_as_published, rescaling_keeps_movement,
  scaled_average,
}
import ./ratio { Ratio }

part proofs/adjust

// What a piece's values are multiplied by, so that they average 100 over `period`.
pub data Base { period: Period, nominal: Ratio, real: Ratio? }

// The average of general prices over these very months, or none if one of them has no figure.
pub spec fn inflation_over(parts: [Part], prices: Figures?) -> Fraction? {
  known = try prices
  if any part in parts { known.level_at(part.month) is none } { return none }
  Fraction {
    top: parts.sum(part => known.level_at(part.month) else 0),
    bottom: parts.size * level_unit,
  }
}

pub spec fn has_true_value(point: Point, factors: [Ratio], base: Base) -> Bool {
  point.value.exact().equals(scaled_average(point.parts, factors).times(base.nominal.exact()))
}

pub spec fn has_true_real_value(
  point: Point,
  prices: Figures?,
  factors: [Ratio],
  base: Base,
) -> Bool {
  inflation = inflation_over(point.parts, prices) else return point.real is none
  point.real is some(real)
    and base.real is some(scale)
    and real.exact()
      .equals(scaled_average(point.parts, factors).over(inflation).times(scale.exact()))
}

// The average of the published figures over that of general prices, with no factor or base in it.
pub spec fn deflated_as_published(parts: [Part], prices: Figures?) -> Fraction? {
  published = Fraction {
    top: parts.sum(part => part.reading.level),
    bottom: parts.size * level_unit,
  }

  published.over(try inflation_over(parts, prices))
}

// Whether two real values, if both are known, are to each other exactly as those are.
pub spec fn moves_as_deflated(a: Point, b: Point, prices: Figures?) -> Bool {
  if a.real is some(a_real) and b.real is some(b_real) {
    deflated_as_published(a.parts, prices) is some(a_published)
      and deflated_as_published(b.parts, prices) is some(b_published)
      and a_real.exact().over(b_real.exact()).equals(a_published.over(b_published))
  } else {
    true
  }
}

pub spec fn is_inside(point: Point, piece: Size, period: Period) -> Bool {
  point.piece == piece and period.start <= point.period.start < period.end()
}

// The values of a piece's points over a period, before or after inflation. One that's unknown is 0.
pub spec fn values_over(points: [Point], piece: Size, period: Period, is_real: Bool) -> [Fraction] {
  points.filter(point => is_inside(point, piece, period)).map(point => exact_value(point, is_real))
}

pub spec fn exact_value(point: Point, is_real: Bool) -> Fraction {
  if is_real { point.real?.exact() else whole(0) } else { point.value.exact() }
}

// Whether the piece's values average 100 over the base, as do its real values if it has any.
pub spec fn averages_100(points: [Point], piece: Size, base: Period) -> Bool {
  average(values_over(points, piece, base, false)).equals(whole(100))
    and (not is_any_real(points, piece)
      or average(values_over(points, piece, base, true)).equals(whole(100)))
}

pub spec fn is_any_real(points: [Point], piece: Size) -> Bool {
  any point in points { point.piece == piece and point.real is not none }
}

// A base is among the piece's points that have real values, if any of them do.
pub spec fn could_be_base(point: Point, points: [Point], piece: Size) -> Bool {
  point.piece == piece and (point.real is not none) == is_any_real(points, piece)
}

pub spec fn has_all_of(year: Int, points: [Point], piece: Size) -> Bool {
  every month in year * 12..year * 12 + 12 {
    any point in points {
      could_be_base(point, points, piece)
        and point.is_complete()
        and point.period.start <= month < point.period.end()
    }
  }
}

// Whether the base is the year that she asked for, or else the first complete period, or the first
// of all if none is complete.
pub spec fn is_the_base(base: Period, points: [Point], piece: Size, year: Int?) -> Bool {
  if year is some(asked) and has_all_of(asked, points, piece) {
    return base.interval == :year and base.start == asked * 12
  }

  any at, point in points {
    point.period == base
      and could_be_base(point, points, piece)
      and every other_at, other in points {
        not could_be_base(other, points, piece)
          or if other.is_complete() == point.is_complete() {
            at <= other_at
          } else {
            point.is_complete()
          }
      }
  }
}

// Whether the point is `before` on its base, with a real value just if inflation is known for it.
pub spec fn is_adjusted(point: Point, before: Point, prices: Figures?, base: Base) -> Bool {
  point.period == before.period
    and point.piece == before.piece
    and point.parts == before.parts
    and point.value.is_written_product(before.value, base.nominal)
    and if inflation_over(point.parts, prices) is some(inflation) {
      inflation.is_positive()
        and point.real is some(real)
        and base.real is some(scale)
        and real.exact() == before.value.exact().over(inflation).times(scale.exact())
    } else {
      point.real is none
    }
}

// `prices` is none if she isn't adjusting for inflation.
pub fn adjusted(spliced: [Point], prices: Figures?, year: Int?) -> (List<Point>, Map<Size, Base>) {
  proved require has_each_period_once(spliced) and every point in spliced { point.parts.size > 0 }
  claim result.0.size == spliced.size
  claim every at, point in result.0 {
    result.1.get(point.piece) is some(base) and is_adjusted(point, spliced[at], prices, base)
  }

  claim every point in result.0 {
    averages_100(result.0, point.piece, result.1[point.piece].period)
  }

  claim every point in result.0 {
    is_the_base(result.1[point.piece].period, result.0, point.piece, year)
  }

  deflated = spliced.map(point => Point {
    ..point,
    real: if prices is some(known) { real_value(point, known) } else { none },
  })

  var bases = Map<Size, Base>()
  for point in deflated {
    invariant every piece, base in bases {
      base.is_set_on(deflated, piece) and is_the_base(base.period, deflated, piece, year)
    }

    if not bases.has(point.piece) { bases[point.piece] = base_for(deflated, point.piece, year) }
  }

  points = deflated.map(point => rebased(point, bases[point.piece]))
  prove every point in points { averages_100(points, point.piece, bases[point.piece].period) } by {
    rebasing_gives_100(deflated, points, point.piece, bases[point.piece])
  }

  prove every point in points {
    is_the_base(bases[point.piece].period, points, point.piece, year)
  } by {
    rebasing_keeps_the_base(deflated, points, point.piece, bases[point.piece], year)
  }

  (points, bases)
}

// Divides a point by general prices over the very months that it has. If one of those has no
// figure, the real value is unknown.
fn real_value(point: Point, prices: Figures) -> Ratio? {
  require not point.parts.is_empty()
  claim if inflation_over(point.parts, prices) is some(inflation) {
    inflation.is_positive() and result?.exact() == point.value.exact().over(inflation)
  } else {
    result is none
  }

  var total = 0
  for part in point.parts { total += try prices.level_at(part.month) }
  point.value.over(Ratio(total, point.parts.size * level_unit))
}

// Whether the base's factors would bring these points' average to 100.
spec fn Base.is_set_on(self, points: [Point], piece: Size) -> Bool {
  (any point in points { is_inside(point, piece, @period) })
    and (every point in points {
      if is_inside(point, piece, @period) { (point.real is not none) == (@real is not none) }
    })
    and average(values_over(points, piece, @period, false))
      .times(@nominal.exact())
      .equals(whole(100))
    and if @real is some(scale) {
      average(values_over(points, piece, @period, true)).times(scale.exact()).equals(whole(100))
    } else {
      not is_any_real(points, piece)
    }
}

fn has_real_values(points: [Point], piece: Size) -> Bool {
  points.any(point => point.piece == piece and point.real is not none)
}

// A piece's points that are inside a period.
fn points_in(points: [Point], piece: Size, period: Period) -> List<Point> {
  points.filter(point => point.piece == piece and period.start <= point.period.start < period.end())
}

fn base_for(points: [Point], piece: Size, year: Int?) -> Base {
  proved require has_each_period_once(points)
  claim result.is_set_on(points, piece) and is_the_base(result.period, points, piece, year)

  period = base_period(points, piece, year)
  inside = points_in(points, piece, period)
  prove identical(inside, points.filter(point => is_inside(point, piece, period)))
  values = inside.map(point => point.value)
  prove values.map(value => value.exact()) == values_over(points, piece, period, false)
  nominal = factor_to_100(values)
  if inside[0].real is none { return Base { period, nominal, real: none } }

  reals = inside.map(point => point.real else panic("all of a base has real values, or none of it"))
  prove reals.map(value => value.exact()) == values_over(points, piece, period, true)
  Base { period, nominal, real: factor_to_100(reals) }
}

fn factor_to_100(values: [Ratio]) -> Ratio {
  claim average(values.map(value => value.exact())).times(result.exact()).equals(whole(100))

  Ratio(100, 1).over(ratio.mean(values))
}

// The base is the year that's asked for, if the piece has all of it, and otherwise its first
// complete period. Where there are real values, it's among those, so that the two lines cross
// at 100.
fn base_period(points: [Point], piece: Size, year: Int?) -> Period {
  proved require has_each_period_once(points)
  claim any point in points {
    point.piece == piece and result.start <= point.period.start < result.end()
  }

  claim every point in points {
    if point.piece == piece and result.start <= point.period.start < result.end() {
      (point.real is not none) == has_real_values(points, piece)
    }
  }

  claim is_the_base(result, points, piece, year)

  is_real = has_real_values(points, piece)
  if year is some(number) and Period.in_year(number, :year, 1) is some(asked) {
    if has_every_month(points, piece, is_real, asked) { return asked }
  }

  first = points.find_where(point => is_usable(point, piece, is_real) and point.is_complete())
    else points.find_where(point => is_usable(point, piece, is_real))
    else panic("a piece has points")
  points[first].period
}

fn is_usable(point: Point, piece: Size, is_real: Bool) -> Bool {
  point.piece == piece and (point.real is not none) == is_real
}

fn has_every_month(points: [Point], piece: Size, is_real: Bool, year: Period) -> Bool {
  every month in year.start..year.end() {
    points.any(point => {
      point.period.start <= month < point.period.end()
        and is_usable(point, piece, is_real)
        and point.is_complete()
    })
  }
}

fn rebased(take point: Point, base: Base) -> Point {
  real = if point.real is some(value) and base.real is some(scale) {
    value.times(scale)
  } else {
    none
  }

  Point { ..point, value: point.value.times(base.nominal), real }
}
