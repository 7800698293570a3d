// The overlaps that set no factor, since their strands were already joined through others. Nothing
// has made the two agree, so they may contradict each other.
import ./joins { Join }
import ./overlap { Shared, both_cover, is_overlap_of, shared_periods }
import ./period { Period }
import ./ratio { Ratio }
import ./series { Series }
import ./strand { Strand }
import ./wording

const most_shown = 10

// An estimate's few roundings come to far less than this fraction of it.
const estimate_error = 1e-12

// `earlier` and `later` are positions among the strands.
pub data Overlap { earlier: Size, later: Size, shared: List<Shared> }

// `gap` is the widest of the shared periods' gaps, as a fraction.
pub data Disagreement { overlap: Overlap, gap: F64 }

// `more` counts those that there's no room for.
pub data Unused { shown: List<Disagreement>, more: Size }

// The widest come first, and equal ones stay in the order of their strands.
pub fn unused_overlaps(series: Series) -> Unused {
  overlaps = passed_over(series.strands, series.joining.joins)
  gaps = widest_gaps(overlaps, series.joining.factors)
  ranked =
    List.filled_by(overlaps.size, at => at).filter(at => shows(gaps[at])).sorted_by(at => -gaps[at])
  shown =
    ranked.first_items(most_shown).map(at => Disagreement { overlap: overlaps[at], gap: gaps[at] })
  Unused { shown, more: ranked.size - shown.size }
}

fn shows(gap: F64) -> Bool { wording.percent(gap) != "0.0%" }

// In the order of their earlier strands, and then of their later.
fn passed_over(strands: [Strand], followed: [Join]) -> List<Overlap> {
  claim every it in result {
    it.earlier < it.later < strands.size
      and it.shared.size > 0
      and is_overlap_of(it.shared, strands[it.earlier], strands[it.later])
      and every join in followed { not join.connects(it.earlier, it.later) }
  }

  // No overlap goes unexamined: either it set a factor, or it's here.
  claim every later in 0..strands.size {
    every earlier in 0..later { is_accounted_for(earlier, later, result, strands, followed) }
  }

  var found = List<Overlap>()
  for earlier in 0..strands.size {
    for later in earlier + 1..strands.size {
      invariant every b in 0..strands.size {
        every a in 0..b {
          if a < earlier or (a == earlier and b < later) {
            is_accounted_for(a, b, found, strands, followed)
          }
        }
      }

      shared = shared_periods(strands[earlier], strands[later])
      if shared.is_empty() or followed.any(join => join.connects(earlier, later)) { continue }
      found.push(Overlap { earlier, later, shared })
    }
  }

  found
}

spec fn is_accounted_for(
  earlier: Size,
  later: Size,
  found: [Overlap],
  strands: [Strand],
  followed: [Join],
) -> Bool {
  (any it in found { it.earlier == earlier and it.later == later })
    or (any join in followed { join.connects(earlier, later) })
    or every within: Period { not both_cover(strands[earlier], strands[later], within) }
}

// In a long chain, exact factors have thousands of digits, and there are thousands of overlaps. So
// a gap is left as an estimate if it's plainly not among those shown, and plainly is or isn't
// counted.
fn widest_gaps(overlaps: [Overlap], factors: [Ratio]) -> List<F64> {
  scales = factors.map(factor => factor.to_float())
  estimates = overlaps.map(overlap => overlap.estimated_gap(scales))
  last_shown = estimates.filter_map(it => it).sorted_by(it => -it).get(most_shown - 1) else 0.0
  List.filled_by(overlaps.size, at => {
    estimate = estimates[at] else return overlaps[at].exact_gap(factors)
    error = (1.0 + estimate) * estimate_error
    (low, high) = (estimate - error, estimate + error)
    if not shows(high) or (shows(low) and high < last_shown) {
      estimate
    } else {
      overlaps[at].exact_gap(factors)
    }
  })
}

// It's none if a factor is too far from 1 to be worked with as a float.
fn Overlap.estimated_gap(self, scales: [F64]) -> F64? {
  (earlier, later) = (scales[@earlier], scales[@later])
  if min(earlier, later) < 1e-100 or max(earlier, later) > 1e100 { return none }
  (low, high) = @extremes()
  max(quotient(high) * later / earlier, earlier / later / quotient(low)) - 1.0
}

// It's only rounded to a float at the end, so gaps that are equal stay equal.
fn Overlap.exact_gap(self, factors: [Ratio]) -> F64 {
  factor = factors[@earlier].over(factors[@later])
  (low, high) = @extremes()
  max(high.ratio().over(factor).to_float(), factor.over(low.ratio()).to_float()) - 1.0
}

// The periods in which the later strand is lowest and highest against the earlier.
fn Overlap.extremes(self) -> (Shared, Shared) {
  (some(low), some(high)) =
    (@shared.min_by(quotient), @shared.max_by(quotient)) else panic("an overlap has a period")
  (low, high)
}

fn quotient(shared: Shared) -> F64 { F64(shared.later) / F64(shared.earlier) }
