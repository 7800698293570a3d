// Small charts with no axes, for a pasted fragment and for a close look at a seam.
import ../figures { Figures, level_unit }
import ../series { Series }
import ./axes { Scale, Spot, Timeline, path_through }

// A fragment's figures, and what they're multiplied by as they're drawn.
pub data Trace { source: Int, figures: Figures, factor: F64 = 1.0 }

pub data Line { source: Int, path: Text }

// The editions of a strand, at the level that they have in the series.
pub fn spliced_traces(series: Series, strand: Size) -> List<Trace> {
  factor = series.factor_of(strand)?.to_float() else return []
  series.strands[strand].editions.map(it => Trace {
    source: it.source,
    figures: it.figures,
    factor,
  })
}

// A value for each of the fragment's periods that lies within the timeline.
pub fn Trace.values(self, timeline: Timeline) -> List<(F64, F64?)> {
  @figures.periods()
    .filter(it => timeline.from <= it.start and it.end() <= timeline.to)
    .map(
      it => (
        timeline.middle(it),
        @figures.level_at(it.start).map(level => F64(level) / F64(level_unit) * @factor),
      )
    )
}

pub fn values_of(traces: [Trace], timeline: Timeline) -> List<F64> {
  traces.flat_map(it => it.values(timeline).filter_map(((_, value)) => value))
}

pub fn Trace.line(self, timeline: Timeline, scale: Scale) -> Line {
  spots = @values(timeline).map(((x, value)) => value.map(known => Spot { x, y: scale.y(known) }))
  Line { source: @source, path: path_through(spots) }
}

pub fn sketch(traces: [Trace], timeline: Timeline) -> List<Line> {
  scale = Scale.around(values_of(traces, timeline))
  traces.map(it => it.line(timeline, scale))
}
