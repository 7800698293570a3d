// Lays the scaled strands on one timeline, and picks the figures for each period of the output.
import ./figures { level_unit }
import ./fraction { Fraction, total }
import ./joining { Joining }
import ./period { Interval, Month, Period, is_same_period }
import ./point {
  Part, Point, are_in_order, has_each_period_once, is_on_team_of, is_scaled_mean, published_mean,
  scaled_average, team_has, team_months,
}
import ./ratio { Ratio }
import ./strand { Strand }

part proofs/splice

// Whose figures to use where two strands have the same period.
pub table Keep | label: Str {
  later        | "Later fragment"
  earlier      | "Earlier fragment"
}

// Whether strand `a` has more of a period than `b`, or else as much, and is the one to keep.
pub spec fn Keep.prefers(self, a: Int, b: Int, within: Period, strands: [Strand]) -> Bool {
  (ours, theirs) = (own_months(a, within, strands), own_months(b, within, strands))
  ours > theirs
    or (ours == theirs and match self {
      :later => a >= b
      :earlier => a <= b
    })
}

pub spec fn own_months(position: Int, within: Period, strands: [Strand]) -> Int {
  strand = strands.get(position) else return 0
  range_list(within.start, within.end()).count(month => strand.has(month))
}

// Whether each month is from the best strand of its team that has it.
pub spec fn Keep.picks(
  self,
  parts: [Part],
  within: Period,
  strands: [Strand],
  groups: [Size],
) -> Bool {
  every part in parts {
    every other, strand in strands {
      if is_on_team_of(part.strand, other, strands, groups) and strand.has(part.month) {
        @prefers(part.strand, other, within, strands)
      }
    }
  }
}

// Whether that holds of a point, and no team with as many months has a better strand.
pub spec fn Keep.is_obeyed_by(self, point: Point, strands: [Strand], groups: [Size]) -> Bool {
  @picks(point.parts, point.period, strands, groups) and every other in 0..strands.size {
    team_months(other, point.period, strands, groups) < point.parts.size
      or any part in point.parts { @prefers(part.strand, other, point.period, strands) }
  }
}

spec fn Keep.has_ranked(self, ranked: [Size], within: Period, strands: [Strand]) -> Bool {
  every j in 0..ranked.size {
    every i in 0..j { @prefers(ranked[i], ranked[j], within, strands) }
  }
}

// The strands are in order of time.
pub fn splice(strands: [Strand], joining: Joining, interval: Interval, keep: Keep) -> List<Point> {
  require joining.groups.size == strands.size and joining.factors.size == strands.size
  proved require every strand in strands { strand.interval().months <= interval.months }
  claim has_each_period_once(result)
  claim every point in result {
    point.period.interval == interval and is_sound(point, strands, joining)
  }

  claim every point in result { keep.is_obeyed_by(point, strands, joining.groups) }
  claim every point in result { point.splits_no_figure(strands) }

  // No period that has a figure is dropped.
  claim every strand in strands {
    every month: Int {
      if strand.has(month) {
        any point in result { point.period.start <= month < point.period.end() }
      }
    }
  }

  first = strands.map(strand => strand.first.start).min() else return []
  last = strands.map(strand => strand.last.last_month()).max() else return []
  var points = List<Point>()
  periods = period.covering(first, last, interval)
  for done, it in periods {
    invariant every point in points {
      every next in periods[done..] { point.period.end() <= next.start }
    }

    invariant every past in periods[..done] {
      is_blank(past, strands) or any point in points { point.period == past }
    }

    if point_for(it, strands, joining, keep) is some(point) {
      proof figures_stay_whole(point, strands, joining.groups, keep)
      points.push(point)
    }
  }

  points
}

pub spec fn is_sound(point: Point, strands: [Strand], joining: Joining) -> Bool {
  point.is_sourced(strands, joining.groups)
    and point.is_marked_truly()
    and point.loses_no_month(strands, joining.groups)
    and point.value.exact().equals(scaled_average(point.parts, joining.factors))
    and every strand, factor in joining.factors {
      if point.is_all_from(strand) { is_scaled_mean(point.value, point.parts, factor) }
    }
}

spec fn is_blank(within: Period, strands: [Strand]) -> Bool {
  every strand in strands {
    every month in within.start..within.end() { not strand.has(month) }
  }
}

fn point_for(within: Period, strands: [Strand], joining: Joining, keep: Keep) -> Point? {
  require joining.groups.size == strands.size and joining.factors.size == strands.size
  claim if result is some(point) { point.period == within and is_sound(point, strands, joining) }
  claim if result is some(point) { keep.is_obeyed_by(point, strands, joining.groups) }
  claim if result is none { is_blank(within, strands) }

  // The team with the most months wins, and of two with as many, the one with the better lead.
  ranked = rank(within, strands, keep)
  var parts = List<Part>()
  for done, lead in ranked {
    invariant is_best_so_far(parts, ranked, done, within, strands, joining.groups, keep)

    offered = gather(within, strands, joining.groups, ranked, lead)
    proof lead_is_matched(offered, lead, within, strands, joining.groups, keep)
    if offered.size > parts.size { parts = offered }
    if parts.size == within.interval.months { break }
  }

  proof unranked_strands_lose(parts, ranked, within, strands, joining.groups, keep)
  Point {
    period: within,
    group: joining.groups[(try parts.first()).strand],
    parts,
    value: value_of(parts, joining.factors),
  }
}

// Whether the parts are those of the best team among the first `done` of the ranked strands.
spec fn is_best_so_far(
  parts: [Part],
  ranked: [Size],
  done: Int,
  within: Period,
  strands: [Strand],
  groups: [Size],
  keep: Keep,
) -> Bool {
  if parts.size == 0 { return done == 0 }
  is_gathered(parts, parts[0].strand, within, strands, groups)
    and keep.picks(parts, within, strands, groups)
    and every at, other in ranked {
      (at >= done or team_months(other, within, strands, groups) <= parts.size)
        and (team_months(other, within, strands, groups) < parts.size
          or any part in parts { keep.prefers(part.strand, other, within, strands) })
    }
}

spec fn has_all_in(within: Period, strands: [Strand], ranked: [Size]) -> Bool {
  every position, strand in strands {
    every month in within.start..within.end() {
      if strand.has(month) { ranked.has(position) }
    }
  }
}

// The strands that have figures in a period. Those with the most months come first, so a complete
// quarter always wins over part of one.
fn rank(within: Period, strands: [Strand], keep: Keep) -> List<Size> {
  claim every position in result {
    position < strands.size
      and any month in within.start..within.end() { strands[position].has(month) }
  }

  claim has_all_in(within, strands, result)
  claim keep.has_ranked(result, within, strands)

  var ranked = List<Size>()
  for position, strand in strands {
    if coverage(strand, within) > 0 { ranked.push(position) }
  }

  ranked.sort_by(
    position => (
      -coverage(strands[position], within),
      if keep == :later { -position } else { position },
    )
  )
  ranked
}

fn coverage(strand: Strand, within: Period) -> Int {
  claim (result > 0) == any month in within.start..within.end() { strand.has(month) }

  claim result == range_list(within.start, within.end()).count(month => strand.has(month))

  var count = 0
  for month in within.start..within.end() {
    if strand.has(month) { count += 1 }
  }

  count
}

// Whether the parts are all the months that the lead's team has in a period.
spec fn is_gathered(
  parts: [Part],
  lead: Int,
  within: Period,
  strands: [Strand],
  groups: [Size],
) -> Bool {
  (every part in parts {
    part.strand < strands.size
      and is_on_team_of(lead, part.strand, strands, groups)
      and strands[part.strand].reading_at(part.month) == part.reading
      and within.start <= part.month < within.end()
  })
    and are_in_order(parts)
    and (every month in within.start..within.end() {
      if team_has(lead, month, strands, groups) {
        any part in parts { part.month == month }
      }
    })
    and (parts.size == within.interval.months) == every month in within.start..within.end() {
      any part in parts { part.month == month }
    }
}

// Other strands may fill in months that the lead lacks, if they're on its scale. They need its
// interval too, so that a quarter's figure never stands in for just one of its months.
fn gather(
  within: Period,
  strands: [Strand],
  groups: [Size],
  ranked: [Size],
  lead: Size,
) -> List<Part> {
  proved require groups.size == strands.size and lead < strands.size
  proved require has_all_in(within, strands, ranked)
  proved require every position in ranked { position < strands.size }
  claim is_gathered(result, lead, within, strands, groups)
  claim result.size == team_months(lead, within, strands, groups)
  claim every keep: Keep {
    if keep.has_ranked(ranked, within, strands) { keep.picks(result, within, strands, groups) }
  }

  var parts = List<Part>()
  for month in within.start..within.end() {
    invariant every part in parts { within.start <= part.month < month }
    invariant (parts.size == month - within.start) == every done in within.start..month {
      any part in parts { part.month == done }
    }

    invariant every done in within.start..month {
      if team_has(lead, done, strands, groups) {
        any part in parts { part.month == done }
      }
    }

    invariant parts.size
      == range_list(within.start, month).count(done => team_has(lead, done, strands, groups))

    strand = ranked.first_where(
      other => groups[other] == groups[lead]
        and strands[other].interval() == strands[lead].interval()
        and strands[other].has(month)
    ) else continue
    reading = strands[strand].reading_at(month) else panic("that strand has this month")
    parts.push(Part { month, strand, reading })
  }

  parts
}

fn value_of(parts: [Part], factors: [Ratio]) -> Ratio {
  require not parts.is_empty()
  claim every strand, factor in factors {
    if parts.all(part => part.strand == strand) { is_scaled_mean(result, parts, factor) }
  }

  claim result.exact().equals(scaled_average(parts, factors))

  strand = parts[0].strand
  if parts.all(part => part.strand == strand) {
    value = published_mean(parts).times(factors[strand])
    proof one_factor_comes_out(parts, factors, strand)
    return value
  }

  scaled = parts.map(part => published_mean([part]).times(factors[part.strand]))
  prove scaled.map(ratio => ratio.exact()) == parts.map(part => part.scaled(factors))
  ratio.mean(scaled)
}
