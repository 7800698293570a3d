// How a trend responds when some joins' factors change, worked out without building the series
// again. That's exact, since no factor has a say in which joins are followed or whose figures are
// kept, and the joins that were followed leave just one route between any two strands of a piece.
import ./joining { Joining }
import ./joins { Join }
import ./period { Period }
import ./point { Point }
import ./ratio { Ratio }
import ./series { Series }
import ./trend { Trend }

// `join` is a position among those that were followed. Forward is from its earlier strand.
data Step { join: Size, is_forward: Bool }

// One strand's part in an end of the trend, and its route to that end's first strand. The weights
// of an end average 1.
data Share { weight: Ratio, route: List<Step> }

// `between` is the route from the first strand of `to` back to that of `from`.
pub type Response { from: List<Share>, to: List<Share>, between: List<Step> }

// `measured` is a trend of `series`.
pub fn Response.new(series: Series, measured: Trend) -> Response {
  (from, to) = (point_at(measured.from, series), point_at(measured.to, series))
  Response {
    from: shares_of(from, series.joining),
    to: shares_of(to, series.joining),
    between: route(to.parts[0].strand, from.parts[0].strand, series.joining.joins),
  }
}

// What the trend's growth is multiplied by, if the factors of the joins at these positions are
// multiplied by these ratios. Inflation and the base stay as they were, so they play no part.
pub fn Response.effect(self, changes: Map<Size, Ratio>) -> Ratio {
  mean_share(@to, changes).over(mean_share(@from, changes)).times(along(@between, changes))
}

fn point_at(period: Period, series: Series) -> read Point {
  series.points.first_where(it => it.period == period)
    else panic("a trend's ends are in its series")
}

// The ratios are put in their lowest terms, since a long chain's factors have thousands of digits,
// and nearly all of those are common to strands that meet in one period.
fn shares_of(end: Point, joining: Joining) -> List<Share> {
  first = end.parts[0].strand
  shares = end.parts.group_by(part => part.strand).map((strand, parts) => Share {
    weight: point.published_mean(parts)
      .times(Ratio(parts.size, 1))
      .times(joining.factors[strand].over(joining.factors[first]).reduced()),
    route: route(strand, first, joining.joins),
  })

  mean = mean_share(shares, Map())
  shares.map(share => Share { ..share, weight: share.weight.over(mean).reduced() })
}

fn mean_share(shares: [Share], changes: Map<Size, Ratio>) -> Ratio {
  ratio.mean(shares.map(share => share.weight.times(along(share.route, changes))))
}

fn along(route: [Step], changes: Map<Size, Ratio>) -> Ratio {
  var product = Ratio(1, 1)
  for step in route {
    change = changes.get(step.join) else continue
    product = if step.is_forward { product.times(change) } else { product.over(change) }
  }

  product
}

fn route(from: Size, to: Size, joins: [Join]) -> List<Step> {
  // Searches outward from `to`, and notes the way back from each strand that it reaches.
  var way_back = Map<Size, (Step, Size)>(), waiting: List<Size> = [to]
  while from != to and not way_back.has(from) {
    here = waiting.pop() else panic("joins connect the strands of a piece")
    for position, join in joins {
      if here != join.earlier and here != join.later { continue }
      is_forward = here == join.later
      next = if is_forward { join.earlier } else { join.later }
      if next == to or way_back.has(next) { continue }
      way_back[next] = (Step { join: position, is_forward }, here)
      waiting.push(next)
    }
  }

  var steps = List<Step>(), at = from
  while way_back.get(at) is some((step, next)) {
    steps.push(step)
    at = next
  }

  steps
}
