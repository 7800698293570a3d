// The whole pipeline, from fragments to a series. The claims on `build` are the rules of the brief.
import json { Json }
import ./adjust {
  Base, adjusted, adjusting_keeps_movement, adjusting_keeps_values, has_true_real_value,
  has_true_value, moves_as_deflated,
}
import ./link { Link }
import ./figures { Figures }
import ./joining { Joining, is_clean_cut }
import ./overlap { Method }
import ./period { Interval, Period }
import ./pick { Pick }
import ./point { Point, has_each_period_once, moves_as_published }
import ./ratio { Ratio }
import ./splice { Keep }
import ./strand { Edition, Family, Strand, Vintage }

pub data Choices {
  interval: Interval = :quarter,
  vintage: Vintage = :latest,
  method: Method = :whole,
  keep: Keep = :later,
  is_real: Bool = false,
  // With none, the first complete period is 100.
  base_year: Int? = none,
}

pub Choices is Json

// The most recent of `picks` comes first.
pub data Inputs {
  families: List<Family>,
  links: List<Link> = [],
  picks: List<Pick> = [],
  prices: Figures? = none,
}

pub type Series {
  pub readonly interval: Interval,
  pub readonly is_real: Bool,
  pub readonly strands: List<Strand>,
  pub readonly joining: Joining,
  // There's a base for each piece that has any points.
  pub readonly bases: Map<Size, Base>,
  pub readonly points: List<Point>,
}
  // Each period appears once.
  claim has_each_period_once(@points)
  claim every point in @points { point.period.interval == @interval }
  claim every strand in @strands { strand.interval().months <= @interval.months }

// No figure is ever spread over finer periods, so the output is as coarse as its coarsest input.
pub fn Inputs.finest_interval(self, is_real: Bool) -> Interval {
  claim every family in @families {
    every edition in family.editions { edition.figures.interval().months <= result.months }
  }

  claim if is_real and @prices is some(prices) { prices.interval().months <= result.months }
  claim result == :month
    or (is_real and @prices?.interval() == result)
    or any family in @families { family.editions[0].figures.interval() == result }

  var finest = Interval.month
  for family in @families {
    finest = finest.coarser(family.editions[0].figures.interval())
  }

  if is_real and @prices is some(prices) { finest.coarser(prices.interval()) } else { finest }
}

pub fn build(inputs: Inputs, choices: Choices) -> Series {
  // The strands are the fragments that were given.
  claim result.strands.size == inputs.families.size
  claim every family in inputs.families {
    any strand in result.strands {
      strand.id == family.id and is_permutation(strand.editions, family.editions)
    }
  }

  claim every strand in result.strands {
    any family in inputs.families {
      strand.id == family.id and is_permutation(strand.editions, family.editions)
    }
  }

  // A revised figure is from the edition that she chose, both in the series and in an overlap.
  claim every strand in result.strands { strand.follows(choices.vintage) }

  // Rescaling never changes a percentage movement within a fragment.
  claim every a in result.points {
    every b in result.points {
      every strand: Int {
        if a.is_all_from(strand) and b.is_all_from(strand) { moves_as_published(a, b) }
      }
    }
  }

  // Fragments are only on one scale if overlaps or the analyst's own links connect them. Each
  // join has the factor that its overlap gives, by her periods or her method, or that she supplied.
  claim every join in result.joining.joins {
    join.is_founded(result.strands, inputs.links, inputs.picks, choices.method)
      and result.joining.honors(join)
  }

  claim every sides: List<Bool> {
    if is_clean_cut(sides, result.strands.size, result.joining.joins) {
      result.joining.keeps_apart(sides)
    }
  }

  // And any two that do share a complete period are on one scale.
  claim result.joining.pieces.size == result.strands.size
    and result.joining.joins_every_overlap(result.strands)

  // Each fragment is scaled through its overlap with the next, unless she picked periods at one
  // that reaches across it. Her links are used too, but never in place of an overlap.
  claim result.joining.uses_each_overlap_with_the_next(result.strands)
  claim result.joining.joins_what_she_linked(result.strands, inputs.links)
  claim result.joining.lets_overlaps_overrule(result.strands)

  // The overlaps whose periods she picked are used before all others, the most recent first.
  claim result.joining.puts_picks_first(result.strands, inputs.picks)

  // Each period that has a figure appears, names its sources, and is marked if it's incomplete.
  claim every strand in result.strands {
    every month: Int {
      if strand.has(month) {
        any point in result.points { point.period.start <= month < point.period.end() }
      }
    }
  }

  claim every point in result.points {
    point.is_sourced(result.strands, result.joining.pieces) and point.is_marked_truly()
  }

  // A period only lacks a month if no fragment on its scale has it, and no month counts twice.
  claim every point in result.points { point.loses_no_month(result.strands, result.joining.pieces) }

  // A shared period is led by the piece with the most of it, then the interval, then the fragment,
  // and then by the one that she chose to keep. Another interval only supplies a quarter that it
  // has more of. The later of two is the one that ends later.
  claim every point in result.points {
    choices.keep.is_obeyed_by(point, result.strands, result.joining.pieces)
  }

  claim every later in 0..result.strands.size {
    every earlier in 0..later {
      result.strands[earlier].last.end() <= result.strands[later].last.end()
    }
  }

  // The series has the interval that she chose, unless that would split a published figure.
  claim result.interval.months
    == max(choices.interval.months, inputs.finest_interval(choices.is_real).months)
  claim every point in result.points { point.splits_no_figure(result.strands) }
  claim every point in result.points { point.mixes_no_intervals(result.strands) }

  // Every value is the average of its months' figures, each times its own fragment's factor, on its
  // piece's base. That covers a period that several fragments make up between them.
  claim every point in result.points {
    result.bases.get(point.piece) is some(base)
      and has_true_value(point, result.joining.factors, base)
  }

  // With inflation switched on, a period has a real value just if the inflation index has all of
  // its months. That's the same average over the index's average for them, on the piece's real
  // base.
  spec general = if choices.is_real { inputs.prices } else { none }
  claim result.is_real == (general is not none)
  claim every point in result.points {
    result.bases.get(point.piece) is some(base)
      and has_true_real_value(point, general, result.joining.factors, base)
  }

  // So rescaling never changes a movement within a fragment after inflation, either.
  claim every a in result.points {
    every b in result.points {
      every strand: Int {
        if a.is_all_from(strand) and b.is_all_from(strand) { moves_as_deflated(a, b, general) }
      }
    }
  }

  // Each piece averages exactly 100 over its base, both before and after inflation.
  claim every point in result.points {
    result.bases.get(point.piece) is some(base)
      and adjust.averages_100(result.points, point.piece, base.period)
  }

  claim every point in result.points {
    result.bases.get(point.piece) is some(base)
      and adjust.is_the_base(base.period, result.points, point.piece, choices.base_year)
  }

  // The base year plays no part until the last step, so it makes no difference to a trend.
  claim identical(result.strands, strands_in_order(inputs.families, choices.vintage))
  claim identical(
    result.joining,
    joining.join_strands(result.strands, inputs.links, inputs.picks, choices.method),
  )
  claim result.is_adjusted_from(
    splice.splice(result.strands, result.joining, result.interval, choices.keep),
    general,
  )

  interval = choices.interval.coarser(inputs.finest_interval(choices.is_real))
  strands = strands_in_order(inputs.families, choices.vintage)
  joined = joining.join_strands(strands, inputs.links, inputs.picks, choices.method)
  spliced = splice.splice(strands, joined, interval, choices.keep)
  prices = if choices.is_real { inputs.prices } else { none }
  (points, bases) = adjusted(spliced, prices, choices.base_year)
  prove every at, point in points {
    has_true_value(point, joined.factors, bases[point.piece])
      and has_true_real_value(point, prices, joined.factors, bases[point.piece])
  } by {
    adjusting_keeps_values(point, spliced[at], prices, joined.factors, bases[point.piece])
  }

  prove every i in 0..points.size {
    every j in 0..points.size {
      every strand: Int {
        if points[i].is_all_from(strand) and points[j].is_all_from(strand) {
          moves_as_published(points[i], points[j])
            and moves_as_deflated(points[i], points[j], prices)
        }
      }
    }
  } by {
    prove points[i].parts[0].strand == strand and points[j].parts[0].strand == strand
    prove spliced[i].is_all_from(strand) and spliced[j].is_all_from(strand)
    adjusting_keeps_movement(
      points[i],
      points[j],
      spliced[i],
      spliced[j],
      prices,
      joined.factors[strand],
      bases[points[i].piece],
    )
  }

  prove every at, point in spliced { points[at].period == point.period }

  Series { interval, is_real: prices is not none, strands, joining: joined, bases, points }
}

// Picking periods never changes which fragments are on one scale.
pub proof fn picks_keep_the_pieces(inputs: Inputs, picks: List<Pick>, choices: Choices) {
  claim if build(inputs, choices) returns one
      and build(Inputs { ..inputs, picks }, choices) returns other {
    identical(one.strands, other.strands) and every a in 0..one.strands.size {
      every b in 0..one.strands.size {
        (one.joining.pieces[a] == one.joining.pieces[b])
          == (other.joining.pieces[a] == other.joining.pieces[b])
      }
    }
  }

  if build(inputs, choices) returns one
      and build(Inputs { ..inputs, picks }, choices) returns other {
    (strands, links) = (one.strands, inputs.links)
    joining.has_the_pieces_of(
      other.joining, one.joining, strands, links, inputs.picks, choices.method,
    )
    joining.has_the_pieces_of(one.joining, other.joining, strands, links, picks, choices.method)
  }
}

pub spec fn Series.is_adjusted_from(self, spliced: [Point], prices: Figures?) -> Bool {
  @points.size == spliced.size and every at, point in @points {
    @bases.get(point.piece) is some(base) and adjust.is_adjusted(point, spliced[at], prices, base)
  }
}

// A strand is later than another if it ends later, so a short one inside a long one is earlier.
pub fn strands_in_order(families: [Family], vintage: Vintage) -> List<Strand> {
  families
    .map(family => Strand(family.id, family.editions, vintage))
    .sorted_by(strand => (strand.last.end(), strand.first.start, strand.id))
}

// What a strand's published figures are multiplied by in the series, before any inflation. It's
// none if the strand is separate from the rest, and they have all of its periods.
pub fn Series.factor_of(self, strand: Size) -> Ratio? {
  @joining.factors[strand].times((try @bases.get(@joining.pieces[strand])).nominal)
}

// The value that the analyst asked for, which is the real one if she's adjusting for inflation.
pub fn Series.value_of(self, point: Point) -> read Ratio? {
  if @is_real { point.real } else { point.value }
}

// Whether a point is complete and has a value, as the ends of a trend have to be.
pub fn Series.is_firm(self, point: Point) -> Bool {
  point.is_complete() and @value_of(point) is not none
}

// The years that some piece has every period of, and so could be its base.
pub fn Series.base_years(self) -> List<Int> {
  firm = @points.filter(point => @is_firm(point))
  firm
    .chunks_by(point => (point.piece, point.period.year()))
    .filter(year => year.size * @interval.months == 12)
    .map(year => year[0].period.year())
}
