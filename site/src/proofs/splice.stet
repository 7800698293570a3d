part of splice

// What `interval_for` gives, in terms of all the strands.
spec fn supplier(
  piece: Size,
  leading: Interval,
  month: Int,
  strands: [Strand],
  pieces: [Size],
) -> Interval {
  if has_whole_quarter(piece, leading, month, strands, pieces) { return leading }
  if team_has(piece, :quarter, month, strands, pieces) { :quarter } else { :month }
}

spec fn has_whole_quarter(
  piece: Size,
  interval: Interval,
  month: Int,
  strands: [Strand],
  pieces: [Size],
) -> Bool {
  start = month - month % 3
  team_has(piece, interval, start, strands, pieces)
    and team_has(piece, interval, start + 1, strands, pieces)
    and team_has(piece, interval, start + 2, strands, pieces)
}

// Whether the leading interval lacks no month, if the piece has a yearly figure for the period.
spec fn can_lead(
  piece: Size,
  leading: Interval,
  within: Period,
  strands: [Strand],
  pieces: [Size],
) -> Bool {
  every month in within.start..within.end() {
    if team_has(piece, :year, month, strands, pieces) {
      has_whole_quarter(piece, leading, month, strands, pieces)
    }
  }
}

proof fn team_reads_alike(
  piece: Size,
  interval: Interval,
  a: Int,
  b: Int,
  strands: [Strand],
  pieces: [Size],
) {
  claim if is_same_period(a, b, interval) and team_has(piece, interval, a, strands, pieces) {
    team_has(piece, interval, b, strands, pieces)
  }

  claim if is_same_period(a, b, interval) and team_has(piece, interval, b, strands, pieces) {
    team_has(piece, interval, a, strands, pieces)
  }

  prove every it in strands {
    if it.interval() == interval and is_same_period(a, b, interval) { it.has(a) == it.has(b) }
  } by {
    // Whichever of the two months it has, it has the other.
    if it.has(a) { strand.reads_alike(it, a, b) }
    if it.has(b) { strand.reads_alike(it, b, a) }
  }
}

// A yearly figure gives its team all twelve months, so a team that leads it has them all too.
proof fn leader_can_lead(
  lead: Size,
  within: Period,
  strands: [Strand],
  pieces: [Size],
  keep: Keep,
) {
  require lead < strands.size and pieces.size == strands.size and fit_in(strands, within)
  require every other in 0..strands.size { keep.leads(lead, other, within, strands, pieces) }
  claim can_lead(pieces[lead], strands[lead].interval(), within, strands, pieces)

  (piece, leading) = (pieces[lead], strands[lead].interval())
  prove every month in within.start..within.end() {
    if team_has(piece, :year, month, strands, pieces) {
      has_whole_quarter(piece, leading, month, strands, pieces)
    }
  } by {
    prove every it in within.start..within.end() {
      team_has(piece, :year, it, strands, pieces)
    } by {
      team_reads_alike(piece, :year, month, it, strands, pieces)
    }

    prove team_months(piece, :year, within, strands, pieces) == 12
    prove team_months(piece, leading, within, strands, pieces) >= 12
    prove every it in within.start..within.end() {
      team_has(piece, leading, it, strands, pieces)
    } by {
      prove range_list(within.start, within.end())[it - within.start] == it
    }
  }
}

// A quarterly figure has all three months, so it has more of them than any team that lacks one.
proof fn supplier_is_best(
  piece: Size,
  leading: Interval,
  month: Int,
  within: Period,
  strands: [Strand],
  pieces: [Size],
) {
  require within.start <= month < within.end() and can_lead(piece, leading, within, strands, pieces)

  spec interval = supplier(piece, leading, month, strands, pieces)
  claim team_has(piece, interval, month, strands, pieces)
    == piece_has(piece, month, strands, pieces)
  claim if piece_has(piece, month, strands, pieces) {
    has_best_quarter(interval, leading, piece, month, strands, pieces)
  }

  start = month - month % 3
  prove every it in start..start + 3 {
    team_has(piece, :quarter, it, strands, pieces)
        == team_has(piece, :quarter, month, strands, pieces)
      and team_has(piece, :year, it, strands, pieces)
        == team_has(piece, :year, month, strands, pieces)
  } by {
    team_reads_alike(piece, :quarter, month, it, strands, pieces)
    team_reads_alike(piece, :year, month, it, strands, pieces)
  }
}

// The months of a quarter all have one supplier, and so do those of a yearly figure.
proof fn suppliers_follow_the_rule(
  point: Point,
  leading: Interval,
  strands: [Strand],
  pieces: [Size],
) {
  require point.is_sourced(strands, pieces) and fit_in(strands, point.period)
  require can_lead(point.piece, leading, point.period, strands, pieces)
  require every part in point.parts {
    point.period.start <= part.month < point.period.end()
      and strands[part.strand].interval()
        == supplier(point.piece, leading, part.month, strands, pieces)
  }

  claim point.is_led_by(leading, strands, pieces) and point.mixes_no_intervals(strands)

  prove every part in point.parts {
    has_best_quarter(
      strands[part.strand].interval(),
      leading,
      point.piece,
      part.month,
      strands,
      pieces,
    )
  } by {
    supplier_is_best(point.piece, leading, part.month, point.period, strands, pieces)
  }

  prove every a in point.parts {
    every b in point.parts {
      if is_same_period(a.month, b.month, :quarter) or strands[a.strand].interval() == :year {
        strands[a.strand].interval() == strands[b.strand].interval()
      }
    }
  } by {
    team_reads_alike(point.piece, :quarter, a.month, b.month, strands, pieces)
    team_reads_alike(point.piece, :year, a.month, b.month, strands, pieces)
  }
}

// A strand that has no figure in a period has no more backing than some strand that has one.
proof fn unranked_strands_lose(
  lead: Size,
  other: Int,
  ranked: [Size],
  within: Period,
  strands: [Strand],
  pieces: [Size],
  keep: Keep,
) {
  require is_ranking(ranked, within, strands, pieces)
    and lead < strands.size
    and 0 <= other < strands.size
  require any month in within.start..within.end() { strands[lead].has(month) }
  require every it in ranked { keep.leads(lead, it, within, strands, pieces) }
  claim keep.leads(lead, other, within, strands, pieces)

  if not ranked.has(other) {
    counts_its_months(other, within, strands)
    prove keep.prefers(lead, other, within, strands)
    (piece, interval) = (pieces[other], strands[other].interval())
    if ranked.first_where(it => is_on_team_of(other, it, strands, pieces)) is some(mate) {
      // Strands of one team count the same months.
      prove backing(mate, within, strands, pieces) == backing(other, within, strands, pieces)
    } else {
      prove every month in within.start..within.end() {
        not team_has(piece, interval, month, strands, pieces)
      }

      if ranked.first_where(it => pieces[it] == piece) is some(mate) {
        prove backing(mate, within, strands, pieces) >= backing(other, within, strands, pieces)
      } else {
        prove every month in within.start..within.end() {
          not piece_has(piece, month, strands, pieces)
        }
      }
    }
  }
}

proof fn first_is_preferred(
  found: Size,
  month: Int,
  piece: Size,
  interval: Interval,
  within: Period,
  strands: [Strand],
  pieces: [Size],
  ranked: [Size],
) {
  require is_ranking(ranked, within, strands, pieces) and within.start <= month < within.end()
  require first_with(month, piece, interval, strands, pieces, ranked) == found
  claim every keep: Keep {
    every other, it in strands {
      if keep.has_ranked(ranked, within, strands)
          and is_on_team_of(found, other, strands, pieces)
          and it.has(month) {
        keep.prefers(found, other, within, strands)
      }
    }
  } by {
    prove ranked.has(other)
  }
}

proof fn counts_its_months(position: Int, within: Period, strands: [Strand]) {
  require 0 <= position < strands.size
  claim (own_months(position, within, strands) > 0)
    == any month in within.start..within.end() { strands[position].has(month) }

  months = range_list(within.start, within.end())
  prove every month in within.start..within.end() {
    if strands[position].has(month) { own_months(position, within, strands) > 0 }
  } by {
    prove months[month - within.start] == month
  }
}

// The months of one published figure are all in the point's period, and the same strands have each
// of them. So the best of those supplies them all.
proof fn figures_stay_whole(point: Point, strands: [Strand], pieces: [Size], keep: Keep) {
  require every strand in strands { strand.interval().months <= point.period.interval.months }
  require point.is_sourced(strands, pieces) and point.is_marked_truly()
  require point.mixes_no_intervals(strands)
  require point.loses_no_month(strands, pieces)
    and keep.has_chosen(point.parts, point.period, strands, pieces)
  claim point.splits_no_figure(strands)

  prove every part in point.parts {
    every month: Int {
      if is_same_period(part.month, month, strands[part.strand].interval()) {
        point.parts.has(Part { ..part, month })
      }
    }
  } by {
    strand.reads_alike(strands[part.strand], part.month, month)
    fits_inside(part.month, month, strands[part.strand].interval(), point.period)
    prove piece_has(point.piece, month, strands, pieces)
    if point.parts.first_where(other => other.month == month) is some(other) {
      strand.reads_alike(strands[other.strand], month, part.month)
      prove keep.prefers(part.strand, other.strand, point.period, strands)
      prove keep.prefers(other.strand, part.strand, point.period, strands)
      prove other.strand == part.strand
    }
  }
}

proof fn fits_inside(a: Int, b: Int, interval: Interval, within: Period) {
  require interval.months <= within.interval.months and is_same_period(a, b, interval)
  require within.start <= a < within.end()
  claim within.start <= b < within.end()
}

proof fn one_factor_comes_out(parts: [Part], factors: [Ratio], strand: Size) {
  require strand < factors.size and every part in parts { part.strand == strand }
  claim total(parts.map(part => part.scaled(factors))).equals(
    Fraction { top: parts.sum(part => part.reading.level), bottom: level_unit }.times(
      factors[strand].exact()
    )
  )

  if parts.last() is some(last) {
    rest = parts[..parts.size - 1]
    one_factor_comes_out(rest, factors, strand)
    terms = parts.map(part => part.scaled(factors))
    prove terms[..terms.size - 1] == rest.map(part => part.scaled(factors))
    prove total(terms) == total(rest.map(part => part.scaled(factors))).plus(last.scaled(factors))
    prove parts.sum(part => part.reading.level)
      == rest.sum(part => part.reading.level) + last.reading.level
  }
}
