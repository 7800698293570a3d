// Which months each fragment has figures for, and which of those the output uses.
import ../figures { Figures }
import ../series { Series }

// The months from `from` up to `to`.
pub data Span { from: Int, to: Int }

pub fn published_spans(figures: Figures) -> List<Span> {
  periods = figures.periods().filter(it => figures.level_at(it.start) is not none)
  spans_of(periods.flat_map(it => it.months()))
}

pub fn used_spans(series: Series, source: Int) -> List<Span> {
  spans_of(series.points.flat_map(point => {
    point.parts.filter(part => part.reading.source == source).map(part => part.month)
  }))
}

fn spans_of(months: [Int]) -> List<Span> {
  var spans = List<Span>()
  for month in months {
    if edit spans.last() is some(span) and span.to == month {
      span.to += 1
    } else {
      spans.push(Span { from: month, to: month + 1 })
    }
  }

  spans
}

expect spans_of([1, 2, 3, 7]) == [Span { from: 1, to: 4 }, Span { from: 7, to: 8 }]
