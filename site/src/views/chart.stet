// The main chart. Its lines are an SVG that stretches to fit, and its words and dots are HTML
// placed by percentages, so that they stay sharp at any width.
import ../chart/axes { Tick, Timeline }
import ../chart/drawing { Drawing, draw }
import ../wording
import ../workspace
import ./lanes { Lanes }
import ./pins { Pins }
import ./probe { Probe }
import ./stretch_picker { StretchPicker }

pub view Chart() {
  var as_published = false
  live drawn = draw(workspace.series, @as_published)

  drawing = @drawn else return

  <figure class="chart" class.published={@as_published} class.real={workspace.series.is_real}>
    <div class="row chart-controls">
      <div class="segmented" role="group" aria-label="Show the fragments">
        <button aria-pressed={@as_published} on.click={@as_published = true}>"As published"</button>
        <button aria-pressed={not @as_published} on.click={@as_published = false}>"Spliced"</button>
      </div>
      <StretchPicker/>
    </div>
    <div class="plot">
      if workspace.chosen_trend is some(chosen) {
        (from, to) = (drawing.timeline.middle(chosen.from), drawing.timeline.middle(chosen.to))
        <div class="stretch" style.left="{from}%" style.width="{to - from}%"></div>
      }
      <Ticks ticks={drawing.scale.ticks()} strong="100"/>
      <Lines drawing={drawing}/>
      <Pins timeline={drawing.timeline}/>
      for index, spot in drawing.incomplete key index {
        <span class="incomplete-dot" style.left="{spot.x}%" style.top="{spot.y}%"></span>
      }
      <Probe drawing={drawing}/>
    </div>
    <Years timeline={drawing.timeline}/>
    <Lanes timeline={drawing.timeline}/>
    <figcaption class="chart-key">
      <span class="used">"used in the series"</span>
      <span class="covered">"not used"</span>
      <span class="end">{caption(@as_published)}</span>
    </figcaption>
  </figure>
}

fn caption(as_published: Bool) -> Text {
  if as_published {
    return "Each fragment on its own base. On a log scale, splicing keeps its shape."
  }

  series = workspace.series
  notes = [
    if workspace.pieces.size == 1 {
      wording.base_label(workspace.pieces[0].base)
    } else {
      "Each piece has its own base"
    },
    "log scale",
    if series.is_real { "dashes are before inflation" } else { "" },
    if series.points.all(point => point.is_complete()) {
      ""
    } else {
      "○ incomplete {series.interval.noun}"
    },
  ]
  notes.filter(note => not note.is_empty()).join(" · ")
}

view Lines(drawing: Drawing) {
  <svg viewBox="0 0 100 100" preserveAspectRatio="none" aria-hidden="true">
    for line in drawing.fragments key line.source {
      <path class="fragment-line color-{workspace.color_of(line.source)}" d={line.path}/>
    }
    <path class="nominal-line" d={drawing.nominal}/>
    for index, line in drawing.segments key index {
      <path class="series-line color-{workspace.color_of(line.source)}" d={line.path}/>
    }
  </svg>
}

// The line whose label is `strong` is drawn darker.
pub view Ticks(ticks: [Tick], strong: Str) {
  for tick in ticks {
    <div class="tick" class.strong={tick.label == strong} style.top="{tick.y}%">
      <span>{tick.label}</span>
    </div>
  }
}

pub view Years(timeline: Timeline) {
  <div class="years" aria-hidden="true">
    for year in timeline.years() {
      x = timeline.x(year * 12)
      <span class.near-edge={x > 90.0} style.left="{x}%">"{year}"</span>
    }
  </div>
}
