// Lays the scaled strands on one timeline, and chooses the figures for each period of the output.
import ./figures { level_unit }
import ./fraction { Fraction, total }
import ./joining { Joining }
import ./period { Interval, Month, Period, is_same_period }
import ./point {
  Part, Point, are_in_order, has_best_quarter, has_each_period_once, is_on_team_of, is_scaled_mean,
  piece_has, piece_months, published_mean, quarter_months, scaled_average, team_has, team_months,
}
import ./ratio { Ratio }
import ./strand { Strand }

part proofs/splice

// Whose figures to use where two strands have the same period.
pub table Keep | label: Str {
  later        | "Later fragment"
  earlier      | "Earlier fragment"
}

// Whether strand `a` has more of a period than `b`, or else as much, and is the one to keep.
pub spec fn Keep.prefers(self, a: Int, b: Int, within: Period, strands: [Strand]) -> Bool {
  (ours, theirs) = (own_months(a, within, strands), own_months(b, within, strands))
  ours > theirs
    or (ours == theirs and match self {
      :later => a >= b
      :earlier => a <= b
    })
}

pub spec fn own_months(position: Int, within: Period, strands: [Strand]) -> Int {
  strand = strands.get(position) else return 0
  range_list(within.start, within.end()).count(month => strand.has(month))
}

// Whether each month is from the best strand of its team that has it.
pub spec fn Keep.has_chosen(
  self,
  parts: [Part],
  within: Period,
  strands: [Strand],
  pieces: [Size],
) -> Bool {
  every part in parts {
    every other, strand in strands {
      if is_on_team_of(part.strand, other, strands, pieces) and strand.has(part.month) {
        @prefers(part.strand, other, within, strands)
      }
    }
  }
}

// How many months of a period a strand's piece has, and how many its team has.
spec fn backing(position: Int, within: Period, strands: [Strand], pieces: [Size]) -> (Int, Int) {
  (some(piece), some(strand)) = (pieces.get(position), strands.get(position)) else return (0, 0)
  (
    piece_months(piece, within, strands, pieces),
    team_months(piece, strand.interval(), within, strands, pieces),
  )
}

// Whether strand `a` has better backing than `b`, or else the same, and is preferred.
spec fn Keep.leads(
  self,
  a: Int,
  b: Int,
  within: Period,
  strands: [Strand],
  pieces: [Size],
) -> Bool {
  (ours, theirs) = (backing(a, within, strands, pieces), backing(b, within, strands, pieces))
  ours > theirs or (ours == theirs and @prefers(a, b, within, strands))
}

// Whether the point is led by the best of all the strands, and chooses well from each team.
pub spec fn Keep.is_obeyed_by(self, point: Point, strands: [Strand], pieces: [Size]) -> Bool {
  @has_chosen(point.parts, point.period, strands, pieces) and any lead, strand in strands {
    pieces.get(lead) == point.piece
      and point.is_led_by(strand.interval(), strands, pieces)
      and every other in 0..strands.size { @leads(lead, other, point.period, strands, pieces) }
  }
}

spec fn Keep.has_ranked(self, ranked: [Size], within: Period, strands: [Strand]) -> Bool {
  every j in 0..ranked.size {
    every i in 0..j { @prefers(ranked[i], ranked[j], within, strands) }
  }
}

// The strands are in order of time.
pub fn splice(strands: [Strand], joining: Joining, interval: Interval, keep: Keep) -> List<Point> {
  require joining.pieces.size == strands.size and joining.factors.size == strands.size
  proved require every strand in strands { strand.interval().months <= interval.months }
  claim has_each_period_once(result)
  claim every point in result {
    point.period.interval == interval and is_sound(point, strands, joining)
  }

  claim every point in result { keep.is_obeyed_by(point, strands, joining.pieces) }
  claim every point in result {
    point.splits_no_figure(strands) and point.mixes_no_intervals(strands)
  }

  // No period that has a figure is dropped.
  claim every strand in strands {
    every month: Int {
      if strand.has(month) {
        any point in result { point.period.start <= month < point.period.end() }
      }
    }
  }

  first = strands.map(strand => strand.first.start).min() else return []
  last = strands.map(strand => strand.last.last_month()).max() else return []
  var points = List<Point>()
  periods = period.covering(first, last, interval)
  for done, it in periods {
    invariant every point in points {
      every next in periods[done..] { point.period.end() <= next.start }
    }

    invariant every past in periods[..done] {
      is_blank(past, strands) or any point in points { point.period == past }
    }

    if point_for(it, strands, joining, keep) is some(point) {
      proof figures_stay_whole(point, strands, joining.pieces, keep)
      points.push(point)
    }
  }

  points
}

pub spec fn is_sound(point: Point, strands: [Strand], joining: Joining) -> Bool {
  point.is_sourced(strands, joining.pieces)
    and point.is_marked_truly()
    and point.loses_no_month(strands, joining.pieces)
    and point.value.exact().equals(scaled_average(point.parts, joining.factors))
    and every strand, factor in joining.factors {
      if point.is_all_from(strand) { is_scaled_mean(point.value, point.parts, factor) }
    }
}

spec fn is_blank(within: Period, strands: [Strand]) -> Bool {
  every strand in strands {
    every month in within.start..within.end() { not strand.has(month) }
  }
}

fn point_for(within: Period, strands: [Strand], joining: Joining, keep: Keep) -> Point? {
  require joining.pieces.size == strands.size and joining.factors.size == strands.size
  proved require fit_in(strands, within)
  claim if result is some(point) { point.period == within and is_sound(point, strands, joining) }
  claim if result is some(point) { keep.is_obeyed_by(point, strands, joining.pieces) }
  claim if result is some(point) { point.mixes_no_intervals(strands) }
  claim if result is none { is_blank(within, strands) }

  ranked = rank(within, strands, keep)
  lead = try leader(within, strands, joining.pieces, ranked)
  (piece, leading) = (joining.pieces[lead], strands[lead].interval())
  prove every other in 0..strands.size {
    keep.leads(lead, other, within, strands, joining.pieces)
  } by {
    unranked_strands_lose(lead, other, ranked, within, strands, joining.pieces, keep)
  }

  proof leader_can_lead(lead, within, strands, joining.pieces, keep)
  parts = gather(within, strands, joining.pieces, ranked, piece, leading)
  point = Point { period: within, piece, parts, value: value_of(parts, joining.factors) }
  proof suppliers_follow_the_rule(point, leading, strands, joining.pieces)
  point
}

spec fn fit_in(strands: [Strand], within: Period) -> Bool {
  every strand in strands { strand.interval().months <= within.interval.months }
}

spec fn has_all_in(within: Period, strands: [Strand], ranked: [Size]) -> Bool {
  every position, strand in strands {
    every month in within.start..within.end() {
      if strand.has(month) { ranked.has(position) }
    }
  }
}

// The strands that have figures in a period. Those with the most months come first, so a complete
// quarter always wins over part of one.
fn rank(within: Period, strands: [Strand], keep: Keep) -> List<Size> {
  claim every position in result {
    position < strands.size
      and any month in within.start..within.end() { strands[position].has(month) }
  }

  claim has_all_in(within, strands, result)
  claim keep.has_ranked(result, within, strands)

  var ranked = List<Size>()
  for position, strand in strands {
    if coverage(strand, within) > 0 { ranked.push(position) }
  }

  ranked.sort_by(
    position => (
      -coverage(strands[position], within),
      if keep == :later { -position } else { position },
    )
  )
  ranked
}

fn coverage(strand: Strand, within: Period) -> Int {
  claim (result > 0) == any month in within.start..within.end() { strand.has(month) }

  claim result == range_list(within.start, within.end()).count(month => strand.has(month))

  var count = 0
  for month in within.start..within.end() {
    if strand.has(month) { count += 1 }
  }

  count
}

// The piece with the most months wins. Then it's the team with the most, and then the better
// strand.
fn leader(within: Period, strands: [Strand], pieces: [Size], ranked: [Size]) -> Size? {
  proved require is_ranking(ranked, within, strands, pieces)
  claim (result is none) == ranked.is_empty()
  claim if result is some(lead) {
    ranked.has(lead) and every keep: Keep {
      if keep.has_ranked(ranked, within, strands) {
        every other in ranked { keep.leads(lead, other, within, strands, pieces) }
      }
    }
  }

  var best: Size? = none, most = (0, 0)
  for done, lead in ranked {
    invariant if best is some(found) {
      most == backing(found, within, strands, pieces) and any at in 0..done {
        ranked[at] == found and every before in 0..done {
          backing(ranked[before], within, strands, pieces) < most
            or (backing(ranked[before], within, strands, pieces) == most and at <= before)
        }
      }
    } else {
      done == 0
    }

    offered = months_behind(lead, within, strands, pieces, ranked)
    if best is none or offered > most {
      best = lead
      most = offered
    }

    if most.1 == within.interval.months { break }
  }

  best
}

spec fn is_ranking(ranked: [Size], within: Period, strands: [Strand], pieces: [Size]) -> Bool {
  pieces.size == strands.size
    and has_all_in(within, strands, ranked)
    and every position in ranked { position < strands.size }
}

fn months_behind(
  lead: Size,
  within: Period,
  strands: [Strand],
  pieces: [Size],
  ranked: [Size],
) -> (Int, Int) {
  proved require is_ranking(ranked, within, strands, pieces) and lead < strands.size
  claim result == backing(lead, within, strands, pieces)
  claim result.1 <= result.0 <= within.interval.months

  (piece, interval) = (pieces[lead], strands[lead].interval())
  var of_piece = 0, of_team = 0
  for month in within.start..within.end() {
    invariant of_team <= of_piece <= month - within.start
    invariant of_piece
      == range_list(within.start, month).count(it => piece_has(piece, it, strands, pieces))
    invariant of_team
      == range_list(within.start, month).count(it => team_has(piece, interval, it, strands, pieces))

    if ranked.any(other => pieces[other] == piece and strands[other].has(month)) { of_piece += 1 }
    if first_with(month, piece, interval, strands, pieces, ranked) is not none { of_team += 1 }
  }

  (of_piece, of_team)
}

// The best of a team's strands that have this month.
fn first_with(
  month: Int,
  piece: Size,
  interval: Interval,
  strands: [Strand],
  pieces: [Size],
  ranked: [Size],
) -> Size? {
  ranked.first_where(
    other => pieces[other] == piece
      and strands[other].interval() == interval
      and strands[other].has(month)
  )
}

// The leading interval supplies a quarter that it has all of. Any other quarter is a quarterly
// figure if there is one, and otherwise whichever months there are.
fn interval_for(
  month: Int,
  piece: Size,
  leading: Interval,
  strands: [Strand],
  pieces: [Size],
  ranked: [Size],
) -> Interval {
  claim every within: Period {
    if is_ranking(ranked, within, strands, pieces)
        and fit_in(strands, within)
        and within.start <= month < within.end() {
      result == supplier(piece, leading, month, strands, pieces)
    }
  }

  start = month - month % 3
  if every it in start..start + 3 {
    first_with(it, piece, leading, strands, pieces, ranked) is not none
  } {
    return leading
  }

  if first_with(month, piece, :quarter, strands, pieces, ranked) is none {
    :month
  } else {
    :quarter
  }
}

// The months that a piece has in a period.
fn gather(
  within: Period,
  strands: [Strand],
  pieces: [Size],
  ranked: [Size],
  piece: Size,
  leading: Interval,
) -> List<Part> {
  proved require is_ranking(ranked, within, strands, pieces) and fit_in(strands, within)
  proved require can_lead(piece, leading, within, strands, pieces)
  claim are_in_order(result) and every part in result {
    part.strand < strands.size
      and pieces[part.strand] == piece
      and strands[part.strand].reading_at(part.month) == part.reading
      and within.start <= part.month < within.end()
      and strands[part.strand].interval() == supplier(piece, leading, part.month, strands, pieces)
  }

  claim every month in within.start..within.end() {
    if piece_has(piece, month, strands, pieces) {
      any part in result { part.month == month }
    }
  }

  claim (result.size == within.interval.months) == every month in within.start..within.end() {
    any part in result { part.month == month }
  }

  claim result.size == piece_months(piece, within, strands, pieces)
  claim every keep: Keep {
    if keep.has_ranked(ranked, within, strands) { keep.has_chosen(result, within, strands, pieces) }
  }

  var parts = List<Part>()
  for month in within.start..within.end() {
    invariant every part in parts { within.start <= part.month < month }
    invariant (parts.size == month - within.start) == every done in within.start..month {
      any part in parts { part.month == done }
    }

    invariant every done in within.start..month {
      if piece_has(piece, done, strands, pieces) {
        any part in parts { part.month == done }
      }
    }

    invariant parts.size
      == range_list(within.start, month).count(done => piece_has(piece, done, strands, pieces))

    invariant every keep: Keep {
      if keep.has_ranked(ranked, within, strands) {
        keep.has_chosen(parts, within, strands, pieces)
      }
    }

    proof supplier_is_best(piece, leading, month, within, strands, pieces)
    interval = interval_for(month, piece, leading, strands, pieces, ranked)
    strand = first_with(month, piece, interval, strands, pieces, ranked) else continue
    reading = strands[strand].reading_at(month) else panic("that strand has this month")
    proof first_is_preferred(strand, month, piece, interval, within, strands, pieces, ranked)
    parts.push(Part { month, strand, reading })
  }

  parts
}

fn value_of(parts: [Part], factors: [Ratio]) -> Ratio {
  require not parts.is_empty()
  claim every strand, factor in factors {
    if parts.all(part => part.strand == strand) { is_scaled_mean(result, parts, factor) }
  }

  claim result.exact().equals(scaled_average(parts, factors))

  strand = parts[0].strand
  if parts.all(part => part.strand == strand) {
    value = published_mean(parts).times(factors[strand])
    proof one_factor_comes_out(parts, factors, strand)
    return value
  }

  scaled = parts.map(part => published_mean([part]).times(factors[part.strand]))
  prove scaled.map(ratio => ratio.exact()) == parts.map(part => part.scaled(factors))
  ratio.mean(scaled)
}
