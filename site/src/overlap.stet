// Where two strands report the same periods, and the factor that this gives between them.
import ./period { Period }
import ./ratio { Ratio }
import ./strand { Strand }

// Which part of an overlap two strands are made to agree on.
pub table Method | label: Str {
  whole          | "Whole overlap"
  first          | "First shared period"
  last           | "Last shared period"
}

// Each total is a sum over the period's months, so the two compare as their averages do.
pub data Shared { period: Period, earlier: Int, later: Int } where earlier > 0 and later > 0

pub fn Shared.ratio(self) -> Ratio { Ratio(@later, @earlier) }

pub fn Shared.float_ratio(self) -> F64 { F64(@later) / F64(@earlier) }

// `earlier` and `later` are positions among the strands.
pub data Overlap { earlier: Size, later: Size, shared: List<Shared> }

// Whether both strands have figures for all of a period, at the finest interval that they share.
pub spec fn both_cover(a: Strand, b: Strand, within: Period) -> Bool {
  within.interval.months == max(a.interval().months, b.interval().months)
    and every month in within.start..within.end() { a.has(month) and b.has(month) }
}

// Whether these are all of the periods that both strands cover, in order, with their true totals.
pub spec fn is_overlap_of(overlap: [Shared], earlier: Strand, later: Strand) -> Bool {
  (every shared in overlap {
    both_cover(earlier, later, shared.period)
      and earlier.total_in(shared.period) == shared.earlier
      and later.total_in(shared.period) == shared.later
  })
    and (every j in 0..overlap.size {
      every i in 0..j { overlap[i].period.end() <= overlap[j].period.start }
    })
    and every within: Period {
      if both_cover(earlier, later, within) {
        any shared in overlap { shared.period == within }
      }
    }
}

// The periods that both strands cover in full. These are at the finest interval that both have,
// whatever the output's, so one shared December joins two monthly fragments. Part of a quarter is
// never compared with the whole of one.
pub fn shared_periods(earlier: Strand, later: Strand) -> List<Shared> {
  claim is_overlap_of(result, earlier, later)

  from = max(earlier.first.start, later.first.start)
  to = min(earlier.last.end(), later.last.end()) - 1
  var found = List<Shared>()
  periods = period.covering(from, to, earlier.interval().coarser(later.interval()))
  prove every within: Period {
    if both_cover(earlier, later, within) { periods.has(within) }
  } by {
    prove earlier.has(within.start) and later.has(within.start)
  }

  for done, it in periods {
    invariant every shared in found {
      every next in periods[done..] { shared.period.end() <= next.start }
    }

    invariant every past in periods[..done] {
      not both_cover(earlier, later, past) or any shared in found { shared.period == past }
    }

    if earlier.total_in(it) is some(a) and later.total_in(it) is some(b) {
      found.push(Shared { period: it, earlier: a, later: b })
    }
  }

  found
}

pub fn Method.periods_used(self, overlap: [Shared]) -> [Shared] {
  require not overlap.is_empty()

  match self {
    :whole => overlap
    :first => overlap[..1]
    :last => overlap[overlap.size - 1..]
  }
}

// Whether the factor makes the two strands agree on the part of the overlap that the method names.
// It doesn't use `periods_used`, so that a slip there can't pass.
pub spec fn Method.gives(self, factor: Ratio, overlap: [Shared]) -> Bool {
  overlap.size > 0 and match self {
    :whole => factor.is_fraction(overlap.sum(it => it.later), overlap.sum(it => it.earlier))
    :first => factor.is_fraction(overlap[0].later, overlap[0].earlier)
    :last => factor.is_fraction(overlap[overlap.size - 1].later, overlap[overlap.size - 1].earlier)
  }
}

// The factor that brings the earlier strand to the later one's level over the periods used.
pub fn Method.factor(self, overlap: [Shared]) -> Ratio {
  require not overlap.is_empty()
  claim @gives(result, overlap)

  // The method note names the periods that `periods_used` gives.
  spec used = @periods_used(overlap)
  claim result.top.value() * used.sum(shared => shared.earlier)
    == result.bottom.value() * used.sum(shared => shared.later)

  periods = @periods_used(overlap)
  Ratio(periods.sum(shared => shared.later), periods.sum(shared => shared.earlier))
}

// Whether this period alone would give a lower factor than the other.
pub fn Shared.is_below(self, other: Shared) -> Bool {
  claim result == (@later * other.earlier < other.later * @earlier)

  i128(@later) * other.earlier < i128(other.later) * @earlier
}

// The positions of the periods that would give the lowest and the highest factor alone. Of several
// that tie, it's the earliest.
pub fn extremes(overlap: [Shared]) -> (Size, Size) {
  require not overlap.is_empty()
  claim result.0 < overlap.size and result.1 < overlap.size
  claim every at, shared in overlap {
    not shared.is_below(overlap[result.0])
      and (at >= result.0 or overlap[result.0].is_below(shared))
  }

  claim every at, shared in overlap {
    not overlap[result.1].is_below(shared)
      and (at >= result.1 or shared.is_below(overlap[result.1]))
  }

  var low: Size = 0, high: Size = 0
  for at, shared in overlap {
    if shared.is_below(overlap[low]) { low = at }
    if overlap[high].is_below(shared) { high = at }
  }

  (low, high)
}

// The same two periods, found by floats. A study's unused overlaps can have millions of periods,
// and `extremes` would add about a tenth to the time of each change. This may take either of two
// whose factors agree to some 15 digits, which will do for a gap, but not for a period that's
// named.
pub fn float_extremes(overlap: [Shared]) -> (Shared, Shared) {
  (some(low), some(high)) = (
    overlap.min_by(it => it.float_ratio()),
    overlap.max_by(it => it.float_ratio()),
  ) else panic("an overlap has a period")
  (low, high)
}

// How far apart the highest and the lowest of the periods' own factors are, as a fraction. It's 0
// if the two strands move together, and then the method makes no difference.
pub fn spread(overlap: [Shared]) -> F64 {
  factors = overlap.map(shared => shared.ratio().to_float())
  (factors.max() else 1.0) / (factors.min() else 1.0) - 1.0
}
