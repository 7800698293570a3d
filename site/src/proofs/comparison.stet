part of comparison

// Both ends of a trend are in one piece, so they have the same base, which cancels.
proof fn any_base_gives_one_trend(
  found: Trend,
  one: Series,
  other: Series,
  spliced: [Point],
  prices: Figures?,
) {
  require one.is_adjusted_from(spliced, prices) and other.is_adjusted_from(spliced, prices)
  require one.is_real == other.is_real and found.is_true_of(one)
  claim found.is_true_of(other)

  is_real = one.is_real
  if one.points.find_where(it => it.period == found.from) is some(i)
      and one.points.find_where(it => it.period == found.to) is some(j) {
    (a, b) = (one.points[i], one.points[j])
    (c, d) = (other.points[i], other.points[j])
    prove trend.can_be_compared(a, b, is_real)
      and found.growth.exact().equals(worth(b, is_real).over(worth(a, is_real)))
    prove trend.can_be_compared(c, d, is_real)
    adjust.base_cancels(a, b, spliced[i], spliced[j], prices, one.bases[a.group], is_real)
    adjust.base_cancels(c, d, spliced[i], spliced[j], prices, other.bases[c.group], is_real)
    unbased = adjust.before_base(spliced[j], prices, is_real)
      .over(adjust.before_base(spliced[i], prices, is_real))
    fraction.equals_chains(found.growth.exact(), worth(b, is_real).over(worth(a, is_real)), unbased)
    fraction.equals_chains(found.growth.exact(), unbased, worth(d, is_real).over(worth(c, is_real)))
  }
}

// Each period appears once, so there's only one true trend between two of them.
proof fn one_trend_is_true(a: Trend, b: Trend, series: Series) {
  require a.is_true_of(series) and a.from == b.from and a.to == b.to
  claim if b.is_true_of(series) { a.equals(b) }

  if b.is_true_of(series)
      and series.points.first_where(it => it.period == a.from) is some(first)
      and series.points.first_where(it => it.period == a.to) is some(last) {
    growth = worth(last, series.is_real).over(worth(first, series.is_real))
    fraction.equals_chains(a.growth.exact(), growth, b.growth.exact())
  }
}

proof fn stretch_gives_its_trend(held: Stretch, wanted: Trend, series: Series) {
  require held.from == wanted.from.start and held.to == wanted.to.end() - 1
  claim if wanted.is_true_of(series) and trend.headline(series, held) returns shown {
    shown is some(found) and found.equals(wanted)
  }

  if wanted.is_true_of(series) and trend.headline(series, held) returns shown {
    prove Period.containing(held.from, series.interval) == wanted.from
    prove Period.containing(held.to, series.interval) == wanted.to
    prove shown?.from == wanted.from and shown?.to == wanted.to
    if shown is some(found) { one_trend_is_true(found, wanted, series) }
  }
}
