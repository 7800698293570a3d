// The chart of how far each alternative strays from the chosen series.
import ../comparison { Alternative }
import ../percentage
import ../trend { Trend }
import ./axes { Spot, Tick, Timeline, path_through, round_step }

// There's a path for each alternative. The chosen series is the level line through the middle.
pub data DriftChart { timeline: Timeline, ticks: List<Tick>, paths: List<Text> }

pub fn drift_chart(alternatives: [Alternative], chosen: Trend) -> DriftChart {
  timeline = Timeline.of_years(chosen.from, chosen.to)
  widest = alternatives.map(it => it.widest_gap().abs()).max() else 0.0
  step = round_step(max(widest, 0.002) / 2.0)
  DriftChart {
    timeline,
    ticks: [2.0, 1.0, 0.0, -1.0, -2.0].map(steps => Tick {
      label: tick_label(steps * step),
      y: 50.0 - 25.0 * steps,
    }),
    paths: alternatives.map(it => path_through(it.drifts.map(drift => {
      some(Spot { x: timeline.middle(drift.period), y: 50.0 - 25.0 * drift.gap / step })
    }))),
  }
}

fn tick_label(gap: F64) -> Text {
  "{percentage.from_float_signed(gap, places: 2).replace("%", "").without_trailing_zeros()}%"
}
