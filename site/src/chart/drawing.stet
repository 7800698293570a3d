// The lines and marks of the main chart, worked out from a series.
import ../point { Point }
import ../series { Series }
import ./axes { Scale, Spot, Timeline, path_through }
import ./sketch { Line, Trace, spliced_traces, values_of }

pub data Drawing {
  timeline: Timeline,
  scale: Scale,
  // Each fragment in full, at its own interval.
  fragments: List<Line>,
  // The output, cut wherever its source changes.
  segments: List<Line>,
  // The output before inflation, if it's being adjusted.
  nominal: Text,
  incomplete: List<Spot>,
}

// With `as_published`, the fragments are left on their own bases.
pub fn draw(series: Series, as_published: Bool) -> Drawing? {
  timeline =
    Timeline.of_years((try series.points.first()).period, (try series.points.last()).period)
  traces = traces_of(series, as_published)
  spliced = Scale.around(
    values_of(traces_of(series, false), timeline)
      + series.points.filter_map(point => point.real?.to_float())
  )
  scale = if as_published {
    Scale.around(values_of(traces, timeline)).as_tall_as(spliced)
  } else {
    spliced
  }

  var drawing = Drawing {
    timeline,
    scale,
    fragments: [],
    segments: [],
    nominal: "",
    incomplete: [],
  }

  drawing.fragments = traces.map(it => it.line(timeline, scale))
  drawing.segments = drawing.segments_of(series)
  drawing.incomplete = series.points
    .filter(point => not point.is_complete())
    .filter_map(point => drawing.spot_of(series, point))
  if series.is_real { drawing.nominal = drawing.nominal_path(series.points) }
  drawing
}

fn traces_of(series: Series, as_published: Bool) -> List<Trace> {
  if as_published {
    return series.strands.flat_map(strand => strand.editions.map(it => Trace {
      source: it.source,
      figures: it.figures,
    }))
  }

  List.filled_by(series.strands.size, strand => spliced_traces(series, strand)).flatten()
}

pub fn Drawing.spot_of(self, series: Series, point: Point) -> Spot? {
  Spot { x: @timeline.middle(point.period), y: @scale.y((try series.value_of(point)).to_float()) }
}

// A line is never drawn over a missing period, or from one scale to another.
fn is_continuous(before: Point, after: Point) -> Bool {
  before.piece == after.piece and before.period.end() == after.period.start
}

fn Drawing.segments_of(self, series: Series) -> List<Line> {
  var segments = List<(Int, List<Spot?>)>()
  for position, point in series.points {
    source = point.parts[0].reading.source
    lead_in = if series.points.get(position - 1) is some(before) and is_continuous(before, point) {
      @spot_of(series, before)
    } else {
      none
    }

    if segments.last()?.0 != source or lead_in is none { segments.push((source, [lead_in])) }
    segments[segments.size - 1].1.push(@spot_of(series, point))
  }

  segments
    .map(((source, spots)) => Line { source, path: path_through(spots) })
    .filter(line => not line.path.is_empty())
}

fn Drawing.nominal_path(self, points: [Point]) -> Text {
  var spots = List<Spot?>()
  for position, point in points {
    if position > 0 and not is_continuous(points[position - 1], point) { spots.push(none) }
    spots.push(Spot { x: @timeline.middle(point.period), y: @scale.y(point.value.to_float()) })
  }

  path_through(spots)
}
