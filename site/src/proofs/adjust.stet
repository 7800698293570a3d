part of adjust

pub proof fn adjusting_keeps_values(
  point: Point,
  before: Point,
  prices: Figures?,
  factors: [Ratio],
  base: Base,
) {
  require is_adjusted(point, before, prices, base)
  require before.value.exact().equals(scaled_average(before.parts, factors))
  claim has_true_value(point, factors, base) and has_true_real_value(point, prices, factors, base)

  (value, scaled) = (before.value.exact(), scaled_average(before.parts, factors))
  fraction.times_keeps_equals(value, scaled, base.nominal.exact())
  if inflation_over(point.parts, prices) is some(inflation) and base.real is some(scale) {
    fraction.times_keeps_equals(value, scaled, inflation)
    fraction.times_keeps_equals(value.over(inflation), scaled.over(inflation), scale.exact())
  }
}

// Two points of one strand have the same factor and the same base, which cancel.
pub proof fn adjusting_keeps_movement(
  a: Point,
  b: Point,
  a_before: Point,
  b_before: Point,
  prices: Figures?,
  factor: Ratio,
  base: Base,
) {
  require is_adjusted(a, a_before, prices, base) and is_scaled_mean(a_before.value, a.parts, factor)
  require is_adjusted(b, b_before, prices, base) and is_scaled_mean(b_before.value, b.parts, factor)
  require a.parts.size > 0 and b.parts.size > 0
  claim moves_as_published(a, b) and moves_as_deflated(a, b, prices)

  rescaling_keeps_movement(a, b, a_before.value, b_before.value, factor, base.nominal)
  if deflated_as_published(a.parts, prices) is some(a_published)
      and deflated_as_published(b.parts, prices) is some(b_published)
      and base.real is some(scale) {
    common = factor.exact().times(scale.exact())
    prove a.real?.exact() == a_published.times(common)
      and b.real?.exact() == b_published.times(common)
    fraction.common_factor_cancels(a_published, b_published, common)
  }
}
