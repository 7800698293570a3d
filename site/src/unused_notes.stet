// The overlaps that weren't used, in words. The page and the method note both use these.
import ./percentage
import ./period
import ./seam_notes { pair_name }
import ./series { Series }
import ./study { Study }
import ./unused { Disagreement, Unused }
import ./wording

pub const title: Str = "Overlaps that weren't used"

// A line for each overlap that's shown, and one for how many aren't.
pub fn lines_of(unused: Unused, series: Series, study: Study) -> List<Text> {
  var lines = unused.shown.map(it => explain_disagreement(it, series, study))
  if unused.more > 0 { lines.push(wording.more(unused.more)) }
  lines
}

fn explain_disagreement(found: Disagreement, series: Series, study: Study) -> Text {
  names = pair_name(found.overlap.earlier, found.overlap.later, series, study)
  shared = found.overlap.shared
  (first, last) = (shared[0].period, shared[shared.size - 1].period)
  span = if shared.size == 1 {
    "1 {first.interval.noun}, {first.label()}"
  } else {
    "{shared.size} {first.interval.noun}s from {period.span_label(first, last)}"
  }

  "{names}: {span}, with a widest gap of {percentage.from_float(found.gap)}."
}
