// A close look at one seam: the strands on either side, where they've been scaled to.
import ../joins { Join }
import ../overlap { Method, Shared }
import ../period
import ../seams { Seam }
import ../series { Series }
import ./axes { Timeline }
import ./sketch { Line, sketch, spliced_traces }

pub data Band { from: F64, to: F64 }

// The bands are over the months that a join was matched on, or over a gap. All are percentages.
pub data Closeup { lines: List<Line>, seam_at: F64, bands: List<Band> }

pub fn closeup(series: Series, seam: Seam, method: Method) -> Closeup {
  var extent = (seam.before.month + 1, seam.after.month), bands: List<(Int, Int)> = [extent]
  if seam.kind is :joined(Join { basis: :overlap(shared, pick), .. }) {
    bands = if pick is some(hers) {
      period.runs(hers.periods_used(shared).map(it => it.period))
        .map(((first, last)) => (Int(first.start), last.end()))
    } else {
      [months_of(method.periods_used(shared))]
    }

    (from, to) = months_of(shared)
    extent = (min(from, extent.0), max(to, extent.1))
  }

  (before, after) = (seam.before.strand, seam.after.strand)
  interval = series.strands[before].interval().coarser(series.strands[after].interval())
  margin = max(12, 3 * interval.months)
  timeline = Timeline { from: extent.0 - margin, to: extent.1 + margin }
  traces = spliced_traces(series, before)
    + if after == before { [] } else { spliced_traces(series, after) }
  Closeup {
    lines: sketch(traces, timeline),
    seam_at: timeline.x(seam.after.month),
    bands: bands.map(((from, to)) => Band { from: timeline.x(from), to: timeline.x(to) }),
  }
}

fn months_of(shared: [Shared]) -> (Int, Int) {
  (shared[0].period.start, shared[shared.size - 1].period.end())
}
