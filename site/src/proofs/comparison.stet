part of comparison

// Both ends of a trend are in one piece, so they have the same base, which cancels.
proof fn any_base_gives_one_trend(
  found: Trend,
  one: Series,
  other: Series,
  spliced: [Point],
  prices: Figures?,
) {
  require one.is_adjusted_from(spliced, prices) and other.is_adjusted_from(spliced, prices)
  require one.is_real == other.is_real and found.is_true_of(one)
  claim found.is_true_of(other)

  is_real = one.is_real
  if one.points.find_where(it => it.period == found.from) is some(i)
      and one.points.find_where(it => it.period == found.to) is some(j) {
    (a, b) = (one.points[i], one.points[j])
    (c, d) = (other.points[i], other.points[j])
    prove trend.can_be_compared(a, b, is_real)
      and found.growth.exact().equals(exact_value(b, is_real).over(exact_value(a, is_real)))
    prove trend.can_be_compared(c, d, is_real)
    adjust.base_cancels(a, b, spliced[i], spliced[j], prices, one.bases[a.piece], is_real)
    adjust.base_cancels(c, d, spliced[i], spliced[j], prices, other.bases[c.piece], is_real)
    unbased = adjust.before_base(spliced[j], prices, is_real)
      .over(adjust.before_base(spliced[i], prices, is_real))
    fraction.equals_chains(
      found.growth.exact(),
      exact_value(b, is_real).over(exact_value(a, is_real)),
      unbased,
    )

    // So the trend is the movement before any base, which is the other series' movement too.
    fraction.equals_chains(
      found.growth.exact(),
      unbased,
      exact_value(d, is_real).over(exact_value(c, is_real)),
    )
  }
}

// Each period appears once, so there's only one true trend between two of them.
proof fn one_trend_is_true(a: Trend, b: Trend, series: Series) {
  require a.is_true_of(series) and a.from == b.from and a.to == b.to
  claim if b.is_true_of(series) { a.equals(b) }
}
