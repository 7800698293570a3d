// Lies over the chart, and shows the working behind the period that's pointed at. The arrow keys
// move it too.
import ../chart/drawing { Drawing }
import ../point { Point, published_mean }
import ../wording
import ../workspace
import ./source_name { SourceName }

pub view Probe(drawing: Drawing) {
  var position: Int? = none
  live points = workspace.series.points
  live probed = if @position is some(at) { @points.get(at) } else { none }

  fn point_at(event: PointerEvent) {
    x = 100.0 * event.x / event.width
    @position = @points.find_min_by(point => (drawing.timeline.middle(point.period) - x).abs())
  }

  fn step(event: KeyEvent) {
    (now, last) = (@position else 0, @points.size - 1)
    @position = match event.key {
      "ArrowLeft" => max(now - 1, 0)
      "ArrowRight" => min(now + 1, last)
      "Home" => 0
      "End" => last
      else => return
    }

    event.prevent_default()
  }

  <div
    class="probe"
    role="slider"
    tabindex="0"
    aria-label="Read the chart"
    aria-valuemin="0"
    aria-valuemax={@points.size - 1}
    aria-valuenow={@position else 0}
    aria-valuetext={@probed.map(point => spoken(point))}
    on.pointermove={point_at(event)}
    on.click={point_at(event)}
    on.pointerleave={if not event.touch { @position = none }}
    on.focus={@position = @position else 0}
    on.blur={@position = none}
    on.keydown={step(event)}
  >
    if @probed is some(point) {
      x = drawing.timeline.middle(point.period)
      if drawing.spot_of(workspace.series, point) is some(spot) {
        <span class="probe-dot" style.left="{spot.x}%" style.top="{spot.y}%"></span>
      }
      <div class="probe-line" class.flipped={x > 50.0} style.left="{x}%">
        <Readout point={point}/>
      </div>
    }
  </div>
}

fn spoken(point: Point) -> Text {
  value = workspace.series.value_of(point)?.to_fixed(2) else "no real value"
  sources = wording.listed(point.sources().map(id => workspace.name_of(id)))
  "{point.period.label()}: {value}, from {sources}{if point.is_complete() { "" } else { ", incomplete" }}"
}

view Readout(point: Point) {
  series = workspace.series

  <div class="readout">
    <p><strong>{point.period.label()}</strong><strong>{point.value.to_fixed(2)}</strong></p>
    if series.is_real {
      <p>
        <span>"After inflation"</span><strong>{point.real?.to_fixed(2) else "not known"}</strong>
      </p>
    }
    for index, parts in point.parts.chunks_by(part => part.reading.source) key index {
      factor = series.factor_of(parts[0].strand) else continue
      <p>
        <SourceName id={parts[0].reading.source}/>
        <span class="muted">"{published_mean(parts).to_fixed(2)} × {wording.factor(factor)}"</span>
      </p>
    }
    if not point.is_complete() {
      <p class="warning">"Incomplete: {wording.lacking(point)}"</p>
    }
  </div>
}
