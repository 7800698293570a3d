// What the series would have been under each of the other joining choices.
import ./overlap { Method }
import ./period { Period }
import ./series { Choices, Inputs, Series, build }
import ./splice { Keep }
import ./strand { Vintage }
import ./trend { Trend }

// How far an alternative is above the chosen series in one period, as a fraction, when the two
// start level.
pub data Drift { period: Period, gap: F64 }

pub data Alternative { choices: Choices, trend: Trend, drifts: List<Drift> }

pub fn Alternative.widest_gap(self) -> F64 { @drifts.max_by(it => it.gap.abs())?.gap else 0.0 }

// Every alternative is measured between the same two periods as `chosen`, which is the trend of
// `series`. The current choices are among them.
pub fn alternatives(
  inputs: Inputs,
  choices: Choices,
  series: Series,
  chosen: Trend,
) -> List<Alternative> {
  variations(choices, series, chosen).filter_map(varied => {
    // The base makes no difference to a trend, and a single period is much the quickest to set.
    other = build(inputs, Choices { ..varied, base_year: none })
    measured = try trend.between(other, chosen.from, chosen.to)
    Alternative { choices: varied, trend: measured, drifts: drifts(series, other, chosen) }
  })
}

// A choice is only varied if the piece has something for it to decide.
fn variations(choices: Choices, series: Series, chosen: Trend) -> List<Choices> {
  group = series.points.first_where(point => point.period == chosen.from)?.group
  groups = series.joining.groups
  has_overlap =
    series.joining.links.any(link => groups[link.later] == group and link.basis is :overlap(_))
  has_revision = any at in 0..groups.size {
    groups[at] == group and series.strands[at].editions.size > 1
  }

  var varied = List<Choices>()
  for vintage in Vintage.all {
    if vintage != choices.vintage and not has_revision { continue }
    for method in Method.all {
      for keep in Keep.all {
        if has_overlap or (method, keep) == (choices.method, choices.keep) {
          varied.push(Choices { ..choices, vintage, method, keep })
        }
      }
    }
  }

  varied
}

fn drifts(series: Series, other: Series, chosen: Trend) -> List<Drift> {
  theirs = growth_since(other, chosen.from)
  var found = List<Drift>()
  for period, ours in growth_since(series, chosen.from) {
    if chosen.from.start <= period.start <= chosen.to.start and theirs.get(period) is some(growth) {
      found.push(Drift { period, gap: growth / ours - 1.0 })
    }
  }

  found
}

// Each value of the piece that `from` is in, over the value at `from`.
fn growth_since(series: Series, from: Period) -> Map<Period, F64> {
  var growth = Map<Period, F64>()
  start = series.points.first_where(point => point.period == from) else return growth
  first = series.value_of(start)?.to_float() else return growth
  for point in series.points {
    if point.group == start.group and series.value_of(point) is some(value) {
      growth[point.period] = value.to_float() / first
    }
  }

  growth
}

// The lowest and the highest total change.
pub fn range(alternatives: [Alternative]) -> (F64, F64)? {
  changes = alternatives.map(it => it.trend.change())
  (try changes.min(), try changes.max())
}
