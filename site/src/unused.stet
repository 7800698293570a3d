// The overlaps that set no factor, since their strands were already joined through others. Nothing
// has made the two agree, so they may contradict each other.
import ./joins { Join }
import ./overlap { Overlap, both_cover, float_extremes, is_overlap_of, shared_periods }
import ./percentage
import ./period { Period }
import ./ratio { Ratio }
import ./series { Series }
import ./strand { Strand }

const most_shown = 10

// An estimate's few roundings come to far less than this fraction of it.
const estimate_error = 1e-12

// `gap` is the widest of the shared periods' gaps, as a fraction.
pub data Disagreement { overlap: Overlap, gap: F64 }

// `more` counts those that there's no room for.
pub data Unused { shown: List<Disagreement>, more: Size }

// The widest come first, and equal ones stay in the order of their strands.
pub fn unused_overlaps(series: Series) -> Unused {
  overlaps = passed_over(series.strands, series.joining.joins)
  gaps = widest_gaps(overlaps, series.joining.factors)
  ranked =
    List.filled_by(overlaps.size, at => at).filter(at => shows(gaps[at])).sorted_by(at => -gaps[at])
  shown =
    ranked.first_items(most_shown).map(at => Disagreement { overlap: overlaps[at], gap: gaps[at] })
  Unused { shown, more: ranked.size - shown.size }
}

fn shows(gap: F64) -> Bool { percentage.from_float(gap) != "0.0%" }

// In the order of their earlier strands, and then of their later.
fn passed_over(strands: [Strand], followed: [Join]) -> List<Overlap> {
  claim every it in result {
    it.earlier < it.later < strands.size
      and it.shared.size > 0
      and is_overlap_of(it.shared, strands[it.earlier], strands[it.later])
      and every join in followed { not join.connects(it.earlier, it.later) }
  }

  // No overlap goes unexamined: either it set a factor, or it's here.
  claim every later in 0..strands.size {
    every earlier in 0..later { is_accounted_for(earlier, later, result, strands, followed) }
  }

  var found = List<Overlap>()
  for earlier in 0..strands.size {
    for later in earlier + 1..strands.size {
      invariant every b in 0..strands.size {
        every a in 0..b {
          if a < earlier or (a == earlier and b < later) {
            is_accounted_for(a, b, found, strands, followed)
          }
        }
      }

      shared = shared_periods(strands[earlier], strands[later])
      if shared.is_empty() or followed.any(join => join.connects(earlier, later)) { continue }
      found.push(Overlap { earlier, later, shared })
    }
  }

  found
}

spec fn is_accounted_for(
  earlier: Size,
  later: Size,
  found: [Overlap],
  strands: [Strand],
  followed: [Join],
) -> Bool {
  (any it in found { it.earlier == earlier and it.later == later })
    or (any join in followed { join.connects(earlier, later) })
    or every within: Period { not both_cover(strands[earlier], strands[later], within) }
}

// In a long chain, exact factors have thousands of digits, and there are thousands of overlaps. So
// a gap is left as an estimate if it's plainly not among those shown, and plainly is or isn't
// counted.
fn widest_gaps(overlaps: [Overlap], factors: [Ratio]) -> List<F64> {
  scales = factors.map(factor => factor.to_float())
  estimates = overlaps.map(overlap => estimated_gap(overlap, scales))
  last_shown = estimates.filter_map(it => it).sorted_by(it => -it).get(most_shown - 1) else 0.0
  List.filled_by(overlaps.size, at => {
    estimate = estimates[at] else return exact_gap(overlaps[at], factors)
    error = (1.0 + estimate) * estimate_error
    (low, high) = (estimate - error, estimate + error)
    if not shows(high) or (shows(low) and high < last_shown) {
      estimate
    } else {
      exact_gap(overlaps[at], factors)
    }
  })
}

// It's none if a factor is too far from 1 to be worked with as a float.
fn estimated_gap(overlap: Overlap, scales: [F64]) -> F64? {
  (earlier, later) = (scales[overlap.earlier], scales[overlap.later])
  if min(earlier, later) < 1e-100 or max(earlier, later) > 1e100 { return none }
  (low, high) = float_extremes(overlap.shared)
  max(high.float_ratio() * later / earlier, earlier / later / low.float_ratio()) - 1.0
}

// From its two periods on, it's only rounded to a float at the end, so gaps that are equal stay
// equal.
fn exact_gap(overlap: Overlap, factors: [Ratio]) -> F64 {
  factor = factors[overlap.earlier].over(factors[overlap.later])
  (low, high) = float_extremes(overlap.shared)
  max(high.ratio().over(factor).to_float(), factor.over(low.ratio()).to_float()) - 1.0
}
