part of splice

// The lead has some month, so whichever strand supplies that month is at least as good.
proof fn lead_is_matched(
  parts: [Part],
  lead: Size,
  within: Period,
  strands: [Strand],
  groups: [Size],
  keep: Keep,
) {
  require lead < strands.size
    and any month in within.start..within.end() { strands[lead].has(month) }
  require is_gathered(parts, lead, within, strands, groups)
    and keep.picks(parts, within, strands, groups)
  claim any part in parts { keep.prefers(part.strand, lead, within, strands) }
}

// A team that has any months has a member among the ranked, which counts the same months.
proof fn team_is_ranked(
  lead: Int,
  within: Period,
  strands: [Strand],
  groups: [Size],
  ranked: [Size],
) {
  require has_all_in(within, strands, ranked)
  claim team_months(lead, within, strands, groups) == 0 or any other in ranked {
    team_months(other, within, strands, groups) == team_months(lead, within, strands, groups)
  }

  if ranked.first_where(other => is_on_team_of(lead, other, strands, groups)) is some(other) {
    prove team_months(other, within, strands, groups) == team_months(lead, within, strands, groups)
  } else {
    prove every month in within.start..within.end() { not team_has(lead, month, strands, groups) }
  }
}

// The strands that have no figure in a period can't change who wins it.
proof fn unranked_strands_lose(
  parts: [Part],
  ranked: [Size],
  within: Period,
  strands: [Strand],
  groups: [Size],
  keep: Keep,
) {
  require has_all_in(within, strands, ranked)
  require is_best_so_far(parts, ranked, ranked.size, within, strands, groups, keep)
  claim if parts.size == 0 { is_blank(within, strands) }
  claim every other in 0..strands.size {
    team_months(other, within, strands, groups) <= parts.size
  } by {
    team_is_ranked(other, within, strands, groups, ranked)
  }

  claim every other in 0..strands.size {
    if parts.size > 0 and not ranked.has(other) {
      keep.prefers(parts[0].strand, other, within, strands)
    }
  } by {
    counts_its_months(other, within, strands)
    prove strands[parts[0].strand].has(parts[0].month)
  }
}

proof fn counts_its_months(position: Int, within: Period, strands: [Strand]) {
  require 0 <= position < strands.size
  claim (own_months(position, within, strands) > 0)
    == any month in within.start..within.end() { strands[position].has(month) }

  months = range_list(within.start, within.end())
  prove every month in within.start..within.end() {
    if strands[position].has(month) { own_months(position, within, strands) > 0 }
  } by {
    prove months[month - within.start] == month
  }
}

// The months of one published figure are all in the point's period, and the same strands have each
// of them. So the best of those supplies them all.
proof fn figures_stay_whole(point: Point, strands: [Strand], groups: [Size], keep: Keep) {
  require every strand in strands { strand.interval().months <= point.period.interval.months }
  require point.is_sourced(strands, groups) and point.is_marked_truly()
  require point.loses_no_month(strands, groups)
    and keep.picks(point.parts, point.period, strands, groups)
  claim point.splits_no_figure(strands)

  prove every part in point.parts {
    every month: Int {
      if is_same_period(part.month, month, strands[part.strand].interval()) {
        point.parts.has(Part { ..part, month })
      }
    }
  } by {
    strand.reads_alike(strands[part.strand], part.month, month)
    fits_inside(part.month, month, strands[part.strand].interval(), point.period)
    prove team_has(part.strand, month, strands, groups)
    if point.parts.first_where(other => other.month == month) is some(other) {
      strand.reads_alike(strands[other.strand], month, part.month)
      prove keep.prefers(part.strand, other.strand, point.period, strands)
      prove keep.prefers(other.strand, part.strand, point.period, strands)
      prove other.strand == part.strand
    }
  }
}

proof fn fits_inside(a: Int, b: Int, interval: Interval, within: Period) {
  require interval.months <= within.interval.months and is_same_period(a, b, interval)
  require within.start <= a < within.end()
  claim within.start <= b < within.end()
}

proof fn one_factor_comes_out(parts: [Part], factors: [Ratio], strand: Size) {
  require strand < factors.size and every part in parts { part.strand == strand }
  claim total(parts.map(part => part.scaled(factors))).equals(
    Fraction { top: parts.sum(part => part.reading.level), bottom: level_unit }.times(
      factors[strand].exact()
    )
  )

  if parts.last() is some(last) {
    rest = parts[..parts.size - 1]
    one_factor_comes_out(rest, factors, strand)
    terms = parts.map(part => part.scaled(factors))
    prove terms[..terms.size - 1] == rest.map(part => part.scaled(factors))
    prove total(terms) == total(rest.map(part => part.scaled(factors))).plus(last.scaled(factors))
    prove parts.sum(part => part.reading.level)
      == rest.sum(part => part.reading.level) + last.reading.level
  }
}
