// How far prices moved. A series falls into pieces where fragments aren't joined, and a trend is
// only ever measured inside one.
import big { Nat }
import json { Json }
import ./adjust { exact_value }
import ./period { Month, Period }
import ./point { Point }
import ./ratio { Ratio }
import ./series { Series }

// `growth` is the last value over the first.
pub data Trend { from: Period, to: Period, growth: Ratio }

// This is for sorting by. A float can't tell what's exactly halfway, so what's shown comes from
// `tenths_of_percent`.
pub fn Trend.change(self) -> F64 { @growth.to_float() - 1.0 }

pub fn Trend.is_fall(self) -> Bool {
  claim result == (@growth.top.value() < @growth.bottom.value())

  @growth.is_below(Ratio(1, 1))
}

// The size of the rise or the fall, to the nearest tenth of a percent. A half goes away from zero.
pub fn Trend.tenths_of_percent(self) -> Nat {
  spec bottom = @growth.bottom.value()
  spec exact = 1000 * (@growth.top.value() - bottom).abs()
  claim (2 * result.value() - 1) * bottom <= 2 * exact < (2 * result.value() + 1) * bottom

  distance = @growth.distance_from_one() else return Nat.zero()
  distance.times(Ratio(1000, 1)).rounded()
}

// The steady yearly rate that would give the same change.
pub fn Trend.yearly(self) -> F64 {
  @growth.to_float().pow(12.0 / F64(@to.start - @from.start)) - 1.0
}

pub spec fn Trend.equals(self, other: Trend) -> Bool {
  @from == other.from and @to == other.to and @growth.exact().equals(other.growth.exact())
}

// No change is reported across a break, backward, or from or to an incomplete period.
pub spec fn can_be_compared(a: Point, b: Point, is_real: Bool) -> Bool {
  a.piece == b.piece
    and a.period.start < b.period.start
    and a.is_complete()
    and b.is_complete()
    and (not is_real or (a.real is not none and b.real is not none))
}

// Whether the series moves by exactly this much, after inflation if that's switched on.
pub spec fn Trend.is_true_of(self, series: Series) -> Bool {
  any a in series.points {
    any b in series.points {
      a.period == @from
        and b.period == @to
        and can_be_compared(a, b, series.is_real)
        and @growth.exact()
          .equals(exact_value(b, series.is_real).over(exact_value(a, series.is_real)))
    }
  }
}

pub fn between(series: Series, from: Period, to: Period) -> Trend? {
  claim if result is some(found) {
    found.from == from and found.to == to and found.is_true_of(series)
  }

  claim (result is not none) == any a in series.points {
    any b in series.points {
      a.period == from and b.period == to and can_be_compared(a, b, series.is_real)
    }
  }

  first = try series.points.first_where(point => point.period == from)
  last = try series.points.first_where(point => point.period == to)
  compared(first, last, series.is_real)
}

fn compared(first: Point, last: Point, is_real: Bool) -> Trend? {
  if first.piece != last.piece or first.period.start >= last.period.start { return none }
  if not first.is_complete() or not last.is_complete() { return none }
  growth = if is_real { (try last.real).over(try first.real) } else { last.value.over(first.value) }
  Trend { from: first.period, to: last.period, growth }
}

// The change at one of the series' points on the same period of the year before. `is_real` needn't
// be the series' own, since the CSV has it both before and after inflation.
pub fn on_year_earlier(series: Series, position: Size, is_real: Bool) -> Trend? {
  require position < series.points.size
  spec now = series.points[position]

  // It's exactly this value over the one twelve months earlier.
  claim if result is some(found) {
    found.to == now.period and any before in series.points {
      before.period == found.from
        and before.period.start + 12 == now.period.start
        and found.growth.exact()
          .equals(exact_value(now, is_real).over(exact_value(before, is_real)))
    }
  }

  claim (result is not none) == any before in series.points {
    before.period.start + 12 == now.period.start and can_be_compared(before, now, is_real)
  }

  // A change of base at a break, or a missing month, is never passed off as a change in prices.
  claim if result is some(found) {
    every point in series.points {
      if point.period == found.from or point.period == found.to {
        point.piece == now.piece and point.parts.size == series.interval.months
      }
    }
  }

  last = series.points[position]
  start = last.period.start - 12
  first = series.points[series.points.partition_point(point => point.period.start < start)]
  if first.period.start != start { return none }
  compared(first, last, is_real)
}

// What the series has of one piece.
pub data Piece {
  key id: Size,
  first: Period,
  last: Period,
  size: Size,
  base: Period,
  trend: Trend?,
}

pub fn Piece.label(self) -> Text { period.span_label(@first, @last) }

// In order of time.
pub fn pieces(series: Series) -> List<Piece> {
  claim every piece in result {
    if piece.trend is some(found) { found.is_true_of(series) }
  }

  series.points.group_by(point => point.piece).map((id, points) => Piece {
    id,
    first: points[0].period,
    last: points[points.size - 1].period,
    size: points.size,
    base: series.bases[id].period,
    trend: overall(series, points),
  })
}

// The piece that's measured unless the analyst says otherwise. Of two as long, it's the later.
pub fn longest(pieces: [Piece]) -> Piece? {
  try pieces
    .filter(piece => piece.trend is not none)
    .max_by(piece => (piece.size, piece.last.start))
}

fn overall(series: Series, points: [Point]) -> Trend? {
  firm = points.filter(point => series.is_firm(point))
  between(series, (try firm.first()).period, (try firm.last()).period)
}

// The stretch that the analyst wants to measure. It's kept as months, so that it outlasts a change
// of interval.
pub data Stretch { from: Month, to: Month }
pub Stretch is Json

pub fn Stretch.trend(self, series: Series) -> Trend? {
  between(
    series,
    Period.containing(@from, series.interval),
    Period.containing(@to, series.interval),
  )
}

// If the analyst's stretch can't be measured, as when it now crosses a break, the longest piece is.
pub fn headline(series: Series, stretch: Stretch?) -> Trend? {
  claim if result is some(found) { found.is_true_of(series) }
  claim if stretch?.trend(series) is some(asked) { result == asked }

  stretch?.trend(series) else longest(pieces(series))?.trend
}

// The periods that a trend can start at, and those at which one from `from` can end.
pub fn starts(series: Series) -> List<Period> {
  firm = series.points.filter(point => series.is_firm(point))
  lasts = Map.of(firm, point => (point.piece, point.period))
  firm.filter(point => lasts[point.piece] != point.period).map(point => point.period)
}

pub fn ends(series: Series, from: Period) -> List<Period> {
  piece = series.points.first_where(point => point.period == from)?.piece
  series.points
    .filter(
      point => point.piece == piece and point.period.start > from.start and series.is_firm(point)
    )
    .map(point => point.period)
}
