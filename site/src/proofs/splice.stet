part of splice

// What `interval_for` gives, in terms of all the strands.
spec fn supplier(
  group: Size,
  leading: Interval,
  month: Int,
  strands: [Strand],
  groups: [Size],
) -> Interval {
  if has_whole_quarter(group, leading, month, strands, groups) { return leading }
  if team_has(group, :quarter, month, strands, groups) { :quarter } else { :month }
}

spec fn has_whole_quarter(
  group: Size,
  interval: Interval,
  month: Int,
  strands: [Strand],
  groups: [Size],
) -> Bool {
  start = month - month % 3
  team_has(group, interval, start, strands, groups)
    and team_has(group, interval, start + 1, strands, groups)
    and team_has(group, interval, start + 2, strands, groups)
}

// Whether the leading interval lacks no month, if the piece has a yearly figure for the period.
spec fn can_lead(
  group: Size,
  leading: Interval,
  within: Period,
  strands: [Strand],
  groups: [Size],
) -> Bool {
  every month in within.start..within.end() {
    if team_has(group, :year, month, strands, groups) {
      has_whole_quarter(group, leading, month, strands, groups)
    }
  }
}

proof fn team_reads_alike(
  group: Size,
  interval: Interval,
  a: Int,
  b: Int,
  strands: [Strand],
  groups: [Size],
) {
  claim if is_same_period(a, b, interval) and team_has(group, interval, a, strands, groups) {
    team_has(group, interval, b, strands, groups)
  }

  claim if is_same_period(a, b, interval) and team_has(group, interval, b, strands, groups) {
    team_has(group, interval, a, strands, groups)
  }

  prove every it in strands {
    if it.interval() == interval and is_same_period(a, b, interval) { it.has(a) == it.has(b) }
  } by {
    // Whichever of the two months it has, it has the other.
    if it.has(a) { strand.reads_alike(it, a, b) }
    if it.has(b) { strand.reads_alike(it, b, a) }
  }
}

// A yearly figure gives its team all twelve months, so a team that leads it has them all too.
proof fn leader_can_lead(
  lead: Size,
  within: Period,
  strands: [Strand],
  groups: [Size],
  keep: Keep,
) {
  require lead < strands.size and groups.size == strands.size and fit_in(strands, within)
  require every other in 0..strands.size { keep.leads(lead, other, within, strands, groups) }
  claim can_lead(groups[lead], strands[lead].interval(), within, strands, groups)

  (group, leading) = (groups[lead], strands[lead].interval())
  prove every month in within.start..within.end() {
    if team_has(group, :year, month, strands, groups) {
      has_whole_quarter(group, leading, month, strands, groups)
    }
  } by {
    prove every it in within.start..within.end() {
      team_has(group, :year, it, strands, groups)
    } by {
      team_reads_alike(group, :year, month, it, strands, groups)
    }

    prove team_months(group, :year, within, strands, groups) == 12
    prove team_months(group, leading, within, strands, groups) >= 12
    prove every it in within.start..within.end() {
      team_has(group, leading, it, strands, groups)
    } by {
      prove range_list(within.start, within.end())[it - within.start] == it
    }
  }
}

// A quarterly figure has all three months, so it has more of them than any team that lacks one.
proof fn supplier_is_best(
  group: Size,
  leading: Interval,
  month: Int,
  within: Period,
  strands: [Strand],
  groups: [Size],
) {
  require within.start <= month < within.end() and can_lead(group, leading, within, strands, groups)

  spec interval = supplier(group, leading, month, strands, groups)
  claim team_has(group, interval, month, strands, groups)
    == piece_has(group, month, strands, groups)
  claim if piece_has(group, month, strands, groups) {
    has_best_quarter(interval, leading, group, month, strands, groups)
  }

  start = month - month % 3
  prove every it in start..start + 3 {
    team_has(group, :quarter, it, strands, groups)
        == team_has(group, :quarter, month, strands, groups)
      and team_has(group, :year, it, strands, groups)
        == team_has(group, :year, month, strands, groups)
  } by {
    team_reads_alike(group, :quarter, month, it, strands, groups)
    team_reads_alike(group, :year, month, it, strands, groups)
  }
}

// The months of a quarter all have one supplier, and so do those of a yearly figure.
proof fn suppliers_follow_the_rule(
  point: Point,
  leading: Interval,
  strands: [Strand],
  groups: [Size],
) {
  require point.is_sourced(strands, groups) and fit_in(strands, point.period)
  require can_lead(point.group, leading, point.period, strands, groups)
  require every part in point.parts {
    point.period.start <= part.month < point.period.end()
      and strands[part.strand].interval()
        == supplier(point.group, leading, part.month, strands, groups)
  }

  claim point.is_led_by(leading, strands, groups) and point.mixes_no_intervals(strands)

  prove every part in point.parts {
    has_best_quarter(
      strands[part.strand].interval(),
      leading,
      point.group,
      part.month,
      strands,
      groups,
    )
  } by {
    supplier_is_best(point.group, leading, part.month, point.period, strands, groups)
  }

  prove every a in point.parts {
    every b in point.parts {
      if is_same_period(a.month, b.month, :quarter) or strands[a.strand].interval() == :year {
        strands[a.strand].interval() == strands[b.strand].interval()
      }
    }
  } by {
    team_reads_alike(point.group, :quarter, a.month, b.month, strands, groups)
    team_reads_alike(point.group, :year, a.month, b.month, strands, groups)
  }
}

// A strand that has no figure in a period has no more backing than some strand that has one.
proof fn unranked_strands_lose(
  lead: Size,
  other: Int,
  ranked: [Size],
  within: Period,
  strands: [Strand],
  groups: [Size],
  keep: Keep,
) {
  require is_ranking(ranked, within, strands, groups)
    and lead < strands.size
    and 0 <= other < strands.size
  require any month in within.start..within.end() { strands[lead].has(month) }
  require every it in ranked { keep.leads(lead, it, within, strands, groups) }
  claim keep.leads(lead, other, within, strands, groups)

  if not ranked.has(other) {
    counts_its_months(other, within, strands)
    prove keep.prefers(lead, other, within, strands)
    (group, interval) = (groups[other], strands[other].interval())
    if ranked.first_where(it => is_on_team_of(other, it, strands, groups)) is some(mate) {
      // Strands of one team count the same months.
      prove backing(mate, within, strands, groups) == backing(other, within, strands, groups)
    } else {
      prove every month in within.start..within.end() {
        not team_has(group, interval, month, strands, groups)
      }

      if ranked.first_where(it => groups[it] == group) is some(mate) {
        prove backing(mate, within, strands, groups) >= backing(other, within, strands, groups)
      } else {
        prove every month in within.start..within.end() {
          not piece_has(group, month, strands, groups)
        }
      }
    }
  }
}

proof fn first_is_preferred(
  found: Size,
  month: Int,
  group: Size,
  interval: Interval,
  within: Period,
  strands: [Strand],
  groups: [Size],
  ranked: [Size],
) {
  require is_ranking(ranked, within, strands, groups) and within.start <= month < within.end()
  require first_with(month, group, interval, strands, groups, ranked) == found
  claim every keep: Keep {
    every other, it in strands {
      if keep.has_ranked(ranked, within, strands)
          and is_on_team_of(found, other, strands, groups)
          and it.has(month) {
        keep.prefers(found, other, within, strands)
      }
    }
  } by {
    prove ranked.has(other)
  }
}

proof fn counts_its_months(position: Int, within: Period, strands: [Strand]) {
  require 0 <= position < strands.size
  claim (own_months(position, within, strands) > 0)
    == any month in within.start..within.end() { strands[position].has(month) }

  months = range_list(within.start, within.end())
  prove every month in within.start..within.end() {
    if strands[position].has(month) { own_months(position, within, strands) > 0 }
  } by {
    prove months[month - within.start] == month
  }
}

// The months of one published figure are all in the point's period, and the same strands have each
// of them. So the best of those supplies them all.
proof fn figures_stay_whole(point: Point, strands: [Strand], groups: [Size], keep: Keep) {
  require every strand in strands { strand.interval().months <= point.period.interval.months }
  require point.is_sourced(strands, groups) and point.is_marked_truly()
  require point.mixes_no_intervals(strands)
  require point.loses_no_month(strands, groups)
    and keep.picks(point.parts, point.period, strands, groups)
  claim point.splits_no_figure(strands)

  prove every part in point.parts {
    every month: Int {
      if is_same_period(part.month, month, strands[part.strand].interval()) {
        point.parts.has(Part { ..part, month })
      }
    }
  } by {
    strand.reads_alike(strands[part.strand], part.month, month)
    fits_inside(part.month, month, strands[part.strand].interval(), point.period)
    prove piece_has(point.group, month, strands, groups)
    if point.parts.first_where(other => other.month == month) is some(other) {
      strand.reads_alike(strands[other.strand], month, part.month)
      prove keep.prefers(part.strand, other.strand, point.period, strands)
      prove keep.prefers(other.strand, part.strand, point.period, strands)
      prove other.strand == part.strand
    }
  }
}

proof fn fits_inside(a: Int, b: Int, interval: Interval, within: Period) {
  require interval.months <= within.interval.months and is_same_period(a, b, interval)
  require within.start <= a < within.end()
  claim within.start <= b < within.end()
}

proof fn one_factor_comes_out(parts: [Part], factors: [Ratio], strand: Size) {
  require strand < factors.size and every part in parts { part.strand == strand }
  claim total(parts.map(part => part.scaled(factors))).equals(
    Fraction { top: parts.sum(part => part.reading.level), bottom: level_unit }.times(
      factors[strand].exact()
    )
  )

  if parts.last() is some(last) {
    rest = parts[..parts.size - 1]
    one_factor_comes_out(rest, factors, strand)
    terms = parts.map(part => part.scaled(factors))
    prove terms[..terms.size - 1] == rest.map(part => part.scaled(factors))
    prove total(terms) == total(rest.map(part => part.scaled(factors))).plus(last.scaled(factors))
    prove parts.sum(part => part.reading.level)
      == rest.sum(part => part.reading.level) + last.reading.level
  }
}
