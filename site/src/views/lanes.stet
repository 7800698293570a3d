// Under the chart, a bar for each fragment shows what it covers, and is solid where it's used.
import ../chart/axes { Timeline }
import ../chart/coverage { Span, published_spans, used_spans }
import ../workspace

pub view Lanes(timeline: Timeline) {
  <div class="lanes" aria-hidden="true">
    for source in workspace.ticked_sources key source.fragment.id {
      figures = source.figures else continue
      start = timeline.x(figures.first.start)
      <div class="lane color-{source.fragment.color}">
        if start < 55.0 {
          <span class="lane-name" style.left="{start}%">{source.name()}</span>
        } else {
          <span class="lane-name" style.right="{100.0 - timeline.x(figures.last.end())}%">
            {source.name()}
          </span>
        }
        for span in published_spans(figures) key span.from {
          <Bar timeline={timeline} span={span} class="covered"/>
        }
        for span in used_spans(workspace.series, source.fragment.id) key span.from {
          <Bar timeline={timeline} span={span} class="used"/>
        }
      </div>
    }
  </div>
}

view Bar(timeline: Timeline, span: Span, ...i) {
  left = timeline.x(span.from)
  <i style.left="{left}%" style.width="{timeline.x(span.to) - left}%" ...></i>
}
