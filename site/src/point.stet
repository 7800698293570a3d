// One period of the spliced series, with where each of its months came from.
import ./figures { level_unit }
import ./fraction { Fraction, average, whole }
import ./period { Interval, Period, is_same_period }
import ./ratio { Ratio }
import ./strand { Reading, Strand }

// `strand` is a position among the strands, and `reading` is the figure as it was published.
pub data Part { month: Int, strand: Size, reading: Reading }

pub data Point {
  period: Period,
  // The id of the piece that supplies it. Points can only be compared within one.
  piece: Size,
  // There's a part for each month that has a figure, in order.
  parts: List<Part>,
  value: Ratio,
  // The value after inflation, if that was asked for and is known.
  real: Ratio? = none,
}

pub fn Point.is_complete(self) -> Bool { @parts.size == @period.interval.months }

pub fn Point.missing_months(self) -> List<Int> {
  @period.months().filter(month => not @parts.any(part => part.month == month))
}

// The ids of the fragments that the value was worked out from.
pub fn Point.sources(self) -> List<Int> {
  claim every part in @parts { result.has(part.reading.source) }
  claim every source in result {
    any part in @parts { part.reading.source == source }
  }

  var sources = List<Int>()
  for part in @parts {
    if not sources.has(part.reading.source) { sources.push(part.reading.source) }
  }

  sources
}

// The average of the published figures.
pub fn published_mean(parts: [Part]) -> Ratio {
  require not parts.is_empty()
  claim result.top.value() == parts.sum(part => part.reading.level)
  claim result.bottom.value() == parts.size * level_unit

  Ratio(parts.sum(part => Int(part.reading.level)), parts.size * level_unit)
}

// Whether the point has sources, which are all in its piece and did publish the figures it says.
pub spec fn Point.is_sourced(self, strands: [Strand], pieces: [Size]) -> Bool {
  @parts.size > 0 and every part in @parts {
    part.strand < strands.size
      and strands[part.strand].reading_at(part.month) == part.reading
      and pieces.get(part.strand) == @piece
  }
}

// Whether the point is marked complete just when it has a figure for every one of its months.
pub spec fn Point.is_marked_truly(self) -> Bool {
  (every part in @parts { @period.start <= part.month < @period.end() })
    and @is_complete() == every month in @period.start..@period.end() {
      any part in @parts { part.month == month }
    }
}

pub spec fn piece_has(piece: Size, month: Int, strands: [Strand], pieces: [Size]) -> Bool {
  any other, strand in strands { pieces.get(other) == piece and strand.has(month) }
}

// A team is those of a piece's strands that have one interval.
pub spec fn team_has(
  piece: Size,
  interval: Interval,
  month: Int,
  strands: [Strand],
  pieces: [Size],
) -> Bool {
  any other, strand in strands {
    pieces.get(other) == piece and strand.interval() == interval and strand.has(month)
  }
}

pub spec fn is_on_team_of(lead: Int, other: Int, strands: [Strand], pieces: [Size]) -> Bool {
  pieces.get(other) == pieces.get(lead)
    and strands.get(other)?.interval() == strands.get(lead)?.interval()
}

pub spec fn piece_months(piece: Size, within: Period, strands: [Strand], pieces: [Size]) -> Int {
  range_list(within.start, within.end()).count(month => piece_has(piece, month, strands, pieces))
}

pub spec fn team_months(
  piece: Size,
  interval: Interval,
  within: Period,
  strands: [Strand],
  pieces: [Size],
) -> Int {
  range_list(within.start, within.end())
    .count(month => team_has(piece, interval, month, strands, pieces))
}

// How many months a team has of the quarter that this month is in.
pub spec fn quarter_months(
  piece: Size,
  interval: Interval,
  month: Int,
  strands: [Strand],
  pieces: [Size],
) -> Int {
  start = month - month % 3
  [start, start + 1, start + 2].count(it => team_has(piece, interval, it, strands, pieces))
}

// Whether the point has each month that its piece has just once, and no other piece has more.
pub spec fn Point.loses_no_month(self, strands: [Strand], pieces: [Size]) -> Bool {
  are_in_order(@parts)
    and (every month in @period.start..@period.end() {
      if piece_has(@piece, month, strands, pieces) {
        any part in @parts { part.month == month }
      }
    })
    and every piece in pieces { piece_months(piece, @period, strands, pieces) <= @parts.size }
}

// Whether each quarter is from the leading interval, unless another has more of its months.
pub spec fn Point.is_led_by(self, leading: Interval, strands: [Strand], pieces: [Size]) -> Bool {
  every part in @parts {
    strands.get(part.strand) is some(strand)
      and has_best_quarter(strand.interval(), leading, @piece, part.month, strands, pieces)
  }
}

pub spec fn has_best_quarter(
  interval: Interval,
  leading: Interval,
  piece: Size,
  month: Int,
  strands: [Strand],
  pieces: [Size],
) -> Bool {
  most = quarter_months(piece, interval, month, strands, pieces)
  (interval == leading or most > quarter_months(piece, leading, month, strands, pieces))
    and every other: Interval { quarter_months(piece, other, month, strands, pieces) <= most }
}

// Whether each quarter is made of figures of one interval, as is a year that has a yearly figure.
pub spec fn Point.mixes_no_intervals(self, strands: [Strand]) -> Bool {
  every a in @parts {
    every b in @parts {
      if is_same_period(a.month, b.month, :quarter) or strands.get(a.strand)?.interval() == :year {
        strands.get(a.strand)?.interval() == strands.get(b.strand)?.interval()
      }
    }
  }
}

// Whether each published figure that the point uses is in it for all of that figure's months.
pub spec fn Point.splits_no_figure(self, strands: [Strand]) -> Bool {
  every part in @parts {
    every month: Int {
      if strands.get(part.strand) is some(strand)
          and is_same_period(part.month, month, strand.interval()) {
        @parts.has(Part { ..part, month })
      }
    }
  }
}

pub spec fn are_in_order(parts: [Part]) -> Bool {
  every later in 0..parts.size {
    every earlier in 0..later { parts[earlier].month < parts[later].month }
  }
}

pub spec fn Point.is_all_from(self, strand: Int) -> Bool {
  @parts.size > 0 and every part in @parts { part.strand == strand }
}

// Whether the value is exactly the published average times this factor.
pub spec fn is_scaled_mean(value: Ratio, parts: [Part], factor: Ratio) -> Bool {
  value.top.value() == parts.sum(part => part.reading.level) * factor.top.value()
    and value.bottom.value() == parts.size * level_unit * factor.bottom.value()
}

// A month's published figure, times the factor of the strand that it's from.
pub spec fn Part.scaled(self, factors: [Ratio]) -> Fraction {
  factor = factors.get(@strand)?.exact() else whole(1)
  Fraction { top: @reading.level, bottom: level_unit }.times(factor)
}

// A period's value on its piece's scale, whether it's from one strand or from several.
pub spec fn scaled_average(parts: [Part], factors: [Ratio]) -> Fraction {
  average(parts.map(part => part.scaled(factors)))
}

// Whether one value is to the other exactly as their published averages are.
pub spec fn moves_as_published(a: Point, b: Point) -> Bool {
  a.value.top.value() * b.value.bottom.value() * b.parts.sum(part => part.reading.level)
      * a.parts.size
    == b.value.top.value() * a.value.bottom.value() * a.parts.sum(part => part.reading.level)
      * b.parts.size
}

pub spec fn has_each_period_once(points: [Point]) -> Bool {
  every later in 0..points.size {
    every earlier in 0..later { points[earlier].period.end() <= points[later].period.start }
  }
}

// Two averages that are scaled by one factor, and then by another, still move as they did.
pub proof fn rescaling_keeps_movement(
  a: Point,
  b: Point,
  a_before: Ratio,
  b_before: Ratio,
  first: Ratio,
  second: Ratio,
) {
  require is_scaled_mean(a_before, a.parts, first) and a.value.is_written_product(a_before, second)
  require is_scaled_mean(b_before, b.parts, first) and b.value.is_written_product(b_before, second)
  claim moves_as_published(a, b)

  // Each value is its published total over its months, times one fraction, which cancels.
  a_total = a.parts.sum(part => part.reading.level)
  b_total = b.parts.sum(part => part.reading.level)
  top = first.top.value() * second.top.value()
  bottom = level_unit * first.bottom.value() * second.bottom.value()
  prove a.value.top.value() == a_total * top and a.value.bottom.value() == a.parts.size * bottom
  prove b.value.top.value() == b_total * top and b.value.bottom.value() == b.parts.size * bottom
}
