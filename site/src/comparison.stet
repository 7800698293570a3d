// What the series would have been under each of the other joining choices.
import ./adjust { exact_value }
import ./figures { Figures }
import ./fraction
import ./point { Point }
import ./overlap { Method }
import ./period { Interval, Period }
import ./series { Choices, Inputs, Series, build }
import ./splice { Keep }
import ./strand { Vintage }
import ./trend { Stretch, Trend }

part proofs/comparison

// How far an alternative is above the chosen series in one period, as a fraction, when the two
// start level.
pub data Drift { period: Period, gap: F64 }

pub data Alternative { choices: Choices, trend: Trend, drifts: List<Drift> }

pub fn Alternative.widest_gap(self) -> F64 { @drifts.max_by(it => it.gap.abs())?.gap else 0.0 }

// The stretch to save along with this row's choices, in place of `stretch`. Other choices can make
// another piece the longest, and then the headline has to be held to the row's two periods.
pub fn Alternative.stretch_for(self, inputs: Inputs, stretch: Stretch?) -> Stretch? {
  claim if build(inputs, @choices) returns used
      and @trend.is_true_of(used)
      and trend.headline(used, result) returns shown {
    shown is some(found) and found.equals(@trend)
  }

  series = build(inputs, @choices)
  shown = trend.headline(series, stretch)
  if shown is some(found) and (found.from, found.to) == (@trend.from, @trend.to) {
    proof one_trend_is_true(found, @trend, series)
    return stretch
  }

  held = Stretch { from: @trend.from.start, to: @trend.to.last_month() }
  held
}

// Every alternative is measured between the same two periods as `chosen`, which is the trend of
// `series`. The current choices are among them.
pub fn alternatives(
  inputs: Inputs,
  choices: Choices,
  series: Series,
  chosen: Trend,
) -> List<Alternative> {
  // A row differs from her choices only in how it joins, and has exactly the trend of the series
  // that she'd get by using it.
  claim every row in result {
    differs_only_in_joining(row.choices, choices)
      and row.trend.from == chosen.from
      and row.trend.to == chosen.to
  }

  claim every row in result {
    if build(inputs, row.choices) returns used { row.trend.is_true_of(used) }
  }

  variations(choices, series, chosen)
    .filter_map(varied => alternative(inputs, varied, series, chosen))
}

fn alternative(inputs: Inputs, varied: Choices, series: Series, chosen: Trend) -> Alternative? {
  claim if result is some(row) {
    row.choices == varied and row.trend.from == chosen.from and row.trend.to == chosen.to
  }

  claim if result is some(row) and build(inputs, varied) returns used { row.trend.is_true_of(used) }

  // The base makes no difference to a trend, and a single period is much the quickest to set.
  other = build(inputs, Choices { ..varied, base_year: none })
  measured = try trend.between(other, chosen.from, chosen.to)
  prove if build(inputs, varied) returns used { measured.is_true_of(used) } by {
    if build(inputs, varied) returns used {
      spliced = splice.splice(other.strands, other.joining, other.interval, varied.keep)
      prices = if varied.is_real { inputs.prices } else { none }
      any_base_gives_one_trend(measured, other, used, spliced, prices)
    }
  }

  Alternative { choices: varied, trend: measured, drifts: drifts(series, other, chosen) }
}

spec fn differs_only_in_joining(varied: Choices, choices: Choices) -> Bool {
  varied == Choices { ..choices, vintage: varied.vintage, method: varied.method, keep: varied.keep }
}

// A choice is only varied if the piece has something for it to decide.
fn variations(choices: Choices, series: Series, chosen: Trend) -> List<Choices> {
  claim every varied in result { differs_only_in_joining(varied, choices) }
  claim result.has(choices)

  piece = series.points.first_where(point => point.period == chosen.from)?.piece
  pieces = series.joining.pieces
  has_overlap =
    series.joining.joins.any(join => pieces[join.later] == piece and join.basis is :overlap(_, _))
  needs_method = series.joining.joins.any(
    join => pieces[join.later] == piece and join.basis is :overlap(_, none)
  )
  has_revision = any at in 0..pieces.size {
    pieces[at] == piece and series.strands[at].editions.size > 1
  }

  has_rivals = has_overlap
    or (series.interval == :year and piece is some(it) and has_a_quarter_twice(series, it))

  var varied = List<Choices>()
  for vintage in Vintage.all {
    if vintage != choices.vintage and not has_revision { continue }
    for method in Method.all {
      if method != choices.method and not needs_method { continue }
      for keep in Keep.all {
        if keep == choices.keep or has_rivals {
          varied.push(Choices { ..choices, vintage, method, keep })
        }
      }
    }
  }

  varied
}

// Linked monthly fragments can make up a quarter that a quarterly one has too, with no overlap.
fn has_a_quarter_twice(series: Series, piece: Size) -> Bool {
  series.points.any(
    point => point.piece == piece and point.period.months().chunks(3).list().any(quarter => {
      has_all(series, piece, :quarter, quarter) and has_all(series, piece, :month, quarter)
    })
  )
}

fn has_all(series: Series, piece: Size, interval: Interval, months: [Int]) -> Bool {
  months.all(month => {
    any at, strand in series.strands {
      series.joining.pieces[at] == piece and strand.interval() == interval and strand.has(month)
    }
  })
}

fn drifts(series: Series, other: Series, chosen: Trend) -> List<Drift> {
  theirs = growth_since(other, chosen.from)
  var found = List<Drift>()
  for period, ours in growth_since(series, chosen.from) {
    if chosen.from.start <= period.start <= chosen.to.start and theirs.get(period) is some(growth) {
      found.push(Drift { period, gap: growth / ours - 1.0 })
    }
  }

  found
}

// Each value of the piece that `from` is in, over the value at `from`.
fn growth_since(series: Series, from: Period) -> Map<Period, F64> {
  var growth = Map<Period, F64>()
  start = series.points.first_where(point => point.period == from) else return growth
  first = series.value_of(start)?.to_float() else return growth
  for point in series.points {
    if point.piece == start.piece and series.value_of(point) is some(value) {
      growth[point.period] = value.to_float() / first
    }
  }

  growth
}

// The lowest and the highest total change.
pub fn range(alternatives: [Alternative]) -> (Trend, Trend)? {
  var trends = alternatives.map(it => it.trend)
  trends.sort_with((a, b) => a.growth.is_below(b.growth))
  (try trends.first(), try trends.last())
}
