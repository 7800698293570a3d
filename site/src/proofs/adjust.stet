part of adjust

pub proof fn adjusting_keeps_values(
  point: Point,
  before: Point,
  prices: Figures?,
  factors: [Ratio],
  base: Base,
) {
  require is_adjusted(point, before, prices, base)
  require before.value.exact().equals(scaled_average(before.parts, factors))
  claim has_true_value(point, factors, base) and has_true_real_value(point, prices, factors, base)

  (value, scaled) = (before.value.exact(), scaled_average(before.parts, factors))
  fraction.times_keeps_equals(value, scaled, base.nominal.exact())
  if inflation_over(point.parts, prices) is some(inflation) and base.real is some(scale) {
    fraction.times_keeps_equals(value, scaled, inflation)
    fraction.times_keeps_equals(value.over(inflation), scaled.over(inflation), scale.exact())
  }
}

// Two points of one strand have the same factor and the same base, which cancel.
pub proof fn adjusting_keeps_movement(
  a: Point,
  b: Point,
  a_before: Point,
  b_before: Point,
  prices: Figures?,
  factor: Ratio,
  base: Base,
) {
  require is_adjusted(a, a_before, prices, base) and is_scaled_mean(a_before.value, a.parts, factor)
  require is_adjusted(b, b_before, prices, base) and is_scaled_mean(b_before.value, b.parts, factor)
  require a.parts.size > 0 and b.parts.size > 0
  claim moves_as_published(a, b) and moves_as_deflated(a, b, prices)

  rescaling_keeps_movement(a, b, a_before.value, b_before.value, factor, base.nominal)
  if deflated_as_published(a.parts, prices) is some(a_published)
      and deflated_as_published(b.parts, prices) is some(b_published)
      and base.real is some(scale) {
    common = factor.exact().times(scale.exact())
    prove a.real?.exact() == a_published.times(common)
      and b.real?.exact() == b_published.times(common)
    fraction.common_factor_cancels(a_published, b_published, common)
  }
}

spec fn is_rebased(point: Point, before: Point, piece: Size, base: Base) -> Bool {
  point.piece == before.piece
    and point.period == before.period
    and (point.piece != piece
      or (exact_value(point, false) == exact_value(before, false).times(base.nominal.exact())
        and if base.real is some(scale) and before.real is not none {
          exact_value(point, true) == exact_value(before, true).times(scale.exact())
        } else {
          point.real is none
        }))
}

proof fn rebasing_gives_100(before: [Point], points: [Point], piece: Size, base: Base) {
  require base.is_set_on(before, piece) and points.size == before.size
  require every at, point in points { is_rebased(point, before[at], piece, base) }
  claim averages_100(points, piece, base.period)

  scaling_gives_100(before, points, piece, base.period, false, base.nominal.exact())
  if base.real is some(scale) {
    scaling_gives_100(before, points, piece, base.period, true, scale.exact())
  }
}

spec fn is_scaled_inside(
  before: [Point],
  points: [Point],
  piece: Size,
  period: Period,
  is_real: Bool,
  factor: Fraction,
) -> Bool {
  points.size == before.size and factor.is_positive() and every at, point in points {
    is_inside(point, piece, period) == is_inside(before[at], piece, period)
      and (not is_inside(point, piece, period)
        or (exact_value(before[at], is_real).is_positive()
          and exact_value(point, is_real) == exact_value(before[at], is_real).times(factor)))
  }
}

proof fn scaling_gives_100(
  before: [Point],
  points: [Point],
  piece: Size,
  period: Period,
  is_real: Bool,
  factor: Fraction,
) {
  require is_scaled_inside(before, points, piece, period, is_real, factor)
  require average(values_over(before, piece, period, is_real)).times(factor).equals(whole(100))
  claim average(values_over(points, piece, period, is_real)).equals(whole(100))

  terms = values_over(before, piece, period, is_real)
  values_are_scaled(before, points, piece, period, is_real, factor)
  fraction.average_scales(terms, factor)
}

proof fn values_are_scaled(
  before: [Point],
  points: [Point],
  piece: Size,
  period: Period,
  is_real: Bool,
  factor: Fraction,
) {
  require is_scaled_inside(before, points, piece, period, is_real, factor)
  claim values_over(points, piece, period, is_real)
    == values_over(before, piece, period, is_real).map(term => term.times(factor))

  if points.size > 0 {
    last = points.size - 1
    values_are_scaled(before[..last], points[..last], piece, period, is_real, factor)
    prove points == points[..last] + [points[last]] and before == before[..last] + [before[last]]
  }
}

proof fn rebasing_keeps_the_base(
  before: [Point],
  points: [Point],
  piece: Size,
  base: Base,
  year: Int?,
) {
  require base.is_set_on(before, piece) and points.size == before.size
  require every at, point in points {
    is_rebased(point, before[at], piece, base) and point.parts == before[at].parts
  }

  require is_the_base(base.period, before, piece, year)
  claim is_the_base(base.period, points, piece, year)

  prove every at, point in points {
    point.piece != piece or (point.real is none) == (before[at].real is none)
  }

  prove is_any_real(points, piece) == is_any_real(before, piece)
  prove every at, point in points {
    could_be_base(point, points, piece) == could_be_base(before[at], before, piece)
  }

  prove if year is some(asked) {
    has_all_of(asked, points, piece) == has_all_of(asked, before, piece)
  }
}

pub spec fn before_base(spliced: Point, prices: Figures?, is_real: Bool) -> Fraction {
  if is_real and inflation_over(spliced.parts, prices) is some(inflation) {
    spliced.value.exact().over(inflation)
  } else {
    spliced.value.exact()
  }
}

pub proof fn base_cancels(
  a: Point,
  b: Point,
  a_before: Point,
  b_before: Point,
  prices: Figures?,
  base: Base,
  is_real: Bool,
) {
  require is_adjusted(a, a_before, prices, base) and is_adjusted(b, b_before, prices, base)
  require not is_real or (a.real is not none and b.real is not none)
  claim exact_value(b, is_real)
    .over(exact_value(a, is_real))
    .equals(before_base(b_before, prices, is_real).over(before_base(a_before, prices, is_real)))

  factor = if is_real and base.real is some(scale) { scale.exact() } else { base.nominal.exact() }
  (from, to) = (before_base(a_before, prices, is_real), before_base(b_before, prices, is_real))
  fraction.common_factor_cancels(to, from, factor)
}
