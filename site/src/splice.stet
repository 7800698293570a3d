// Lays the scaled strands on one timeline, and picks the figures for each period of the output.
import ./joining { Joining }
import ./period { Interval, Month, Period }
import ./point { Part, Point, has_each_period_once, is_scaled_mean, published_mean }
import ./ratio { Ratio }
import ./strand { Strand }

// Whose figures to use where two strands have the same period.
pub table Keep | label: Str {
  later        | "Later fragment"
  earlier      | "Earlier fragment"
}

// The strands are in order of time, and none is coarser than `interval`.
pub fn splice(strands: [Strand], joining: Joining, interval: Interval, keep: Keep) -> List<Point> {
  require joining.groups.size == strands.size and joining.factors.size == strands.size
  claim has_each_period_once(result)
  claim every point in result {
    point.period.interval == interval and is_sound(point, strands, joining)
  }

  // No period that has a figure is dropped.
  claim every strand in strands {
    every month: Int {
      if strand.has(month) {
        any point in result { point.period.start <= month < point.period.end() }
      }
    }
  }

  first = strands.map(strand => strand.first.start).min() else return []
  last = strands.map(strand => strand.last.last_month()).max() else return []
  var points = List<Point>()
  periods = period.covering(first, last, interval)
  for done, it in periods {
    invariant every point in points {
      every next in periods[done..] { point.period.end() <= next.start }
    }

    invariant every past in periods[..done] {
      is_blank(past, strands) or any point in points { point.period == past }
    }

    if point_for(it, strands, joining, keep) is some(point) { points.push(point) }
  }

  points
}

pub spec fn is_sound(point: Point, strands: [Strand], joining: Joining) -> Bool {
  point.is_sourced(strands, joining.groups)
    and point.is_marked_truly()
    and every strand, factor in joining.factors {
      if point.is_all_from(strand) { is_scaled_mean(point.value, point.parts, factor) }
    }
}

spec fn is_blank(within: Period, strands: [Strand]) -> Bool {
  every strand in strands {
    every month in within.start..within.end() { not strand.has(month) }
  }
}

fn point_for(within: Period, strands: [Strand], joining: Joining, keep: Keep) -> Point? {
  require joining.groups.size == strands.size and joining.factors.size == strands.size
  claim if result is some(point) { point.period == within and is_sound(point, strands, joining) }
  claim if result is none { is_blank(within, strands) }

  ranked = rank(within, strands, keep)
  lead = try ranked.first()

  // Other strands may fill in months that the lead lacks, if they're on its scale. A quarter's
  // figure never stands in for just one of its months.
  team = ranked.filter(
    other => joining.groups[other] == joining.groups[lead]
      and strands[other].interval() == strands[lead].interval()
  )
  parts = gather(within, strands, team)
  if parts.is_empty() { panic("the lead has a figure in this period") }
  Point {
    period: within,
    group: joining.groups[lead],
    parts,
    value: value_of(parts, joining.factors),
  }
}

// The strands that have figures in a period. Those with the most months come first, so a complete
// quarter always wins over part of one.
fn rank(within: Period, strands: [Strand], keep: Keep) -> List<Size> {
  claim every position in result {
    position < strands.size and coverage(strands[position], within) > 0
  }

  claim every position in 0..strands.size {
    if coverage(strands[position], within) > 0 { result.has(position) }
  }

  var ranked = List<Size>()
  for position, strand in strands {
    if coverage(strand, within) > 0 { ranked.push(position) }
  }

  ranked.sort_by(
    position => (
      -coverage(strands[position], within),
      if keep == :later { -position } else { position },
    )
  )
  ranked
}

fn coverage(strand: Strand, within: Period) -> Int {
  claim (result > 0) == any month in within.start..within.end() { strand.has(month) }

  var count = 0
  for month in within.start..within.end() {
    if strand.has(month) { count += 1 }
  }

  count
}

fn gather(within: Period, strands: [Strand], team: [Size]) -> List<Part> {
  require every position in team { position < strands.size }
  claim every part in result {
    team.has(part.strand) and strands[part.strand].reading_at(part.month) == part.reading
  }

  claim every part in result { within.start <= part.month < within.end() }
  claim (result.size == within.interval.months) == every month in within.start..within.end() {
    any part in result { part.month == month }
  }

  var parts = List<Part>()
  for month in within.start..within.end() {
    invariant every part in parts { within.start <= part.month < month }
    invariant (parts.size == month - within.start) == every done in within.start..month {
      any part in parts { part.month == done }
    }

    strand = team.first_where(position => strands[position].has(month)) else continue
    reading = strands[strand].reading_at(month) else panic("that strand has this month")
    parts.push(Part { month, strand, reading })
  }

  parts
}

fn value_of(parts: [Part], factors: [Ratio]) -> Ratio {
  require not parts.is_empty()
  claim every strand, factor in factors {
    if parts.all(part => part.strand == strand) { is_scaled_mean(result, parts, factor) }
  }

  strand = parts[0].strand
  if parts.all(part => part.strand == strand) {
    return published_mean(parts).times(factors[strand])
  }

  ratio.mean(parts.map(part => published_mean([part]).times(factors[part.strand])))
}
