// The page's "Overlap by overlap". An overlap's leeway is how far the total moves if it's matched
// on one period alone.
import ./joins { Join }
import ./overlap { Shared }
import ./period { Period }
import ./pick { Pick }
import ./ratio { Ratio }
import ./response { Response }
import ./series { Series }
import ./trend { Trend }

const most_shown = 10

// The headline's trend once these picks are saved.
pub data Outcome { picks: List<Pick>, trend: Trend }

pub data Extreme { period: Period, outcome: Outcome }

// `earlier` and `later` are positions among the strands.
pub data Row { earlier: Size, later: Size, lowest: Extreme, highest: Extreme }

// `more` counts the rows that there's no room for. `lowest` and `highest` take in those too.
pub data Leeway { shown: List<Row>, more: Size, lowest: Outcome, highest: Outcome }

// One period alone, at the join in position `join`. That join's factor is multiplied by `change`,
// and so the growth is by `effect`.
data Trial { join: Size, pick: Pick, change: Ratio, effect: Ratio }

data Span { earlier: Size, later: Size, lowest: Trial, highest: Trial }

// `measured` is the headline of `series`. It's none if no overlap can move that.
pub fn overlap_by_overlap(series: Series, measured: Trend) -> Leeway? {
  response = Response(series, measured)
  var spans = List
    .filled_by(series.joining.joins.size, at => span_at(Size(at), series, response))
    .filter_map(it => it)
    .sorted_by(it => (it.earlier, it.later))
  if spans.is_empty() { return none }

  lowest = outcome(spans.map(it => it.lowest), response, measured)
  highest = outcome(spans.map(it => it.highest), response, measured)

  // The sort is stable, so equal rows stay in the order of their strands.
  spans.sort_with((a, b) => a.is_wider_than(b))
  shown = spans.first_items(most_shown).map(it => Row {
    earlier: it.earlier,
    later: it.later,
    lowest: extreme(it.lowest, response, measured),
    highest: extreme(it.highest, response, measured),
  })

  Leeway { shown, more: spans.size - shown.size, lowest, highest }
}

// As one join's factor grows, the total only rises, or only falls, or stays as it is. So it's
// enough to try the two periods with the lowest and the highest factor.
fn span_at(position: Size, series: Series, response: Response) -> Span? {
  join = series.joining.joins[position]
  :overlap(shared, _) = join.basis else return none
  (least, most) = overlap.extremes(shared)
  (a, b) = (
    trial(position, shared[least], series, response),
    trial(position, shared[most], series, response),
  )
  if a.effect.is_below(b.effect) {
    Span { earlier: join.earlier, later: join.later, lowest: a, highest: b }
  } else if b.effect.is_below(a.effect) {
    Span { earlier: join.earlier, later: join.later, lowest: b, highest: a }
  } else {
    none
  }
}

fn trial(position: Size, shared: Shared, series: Series, response: Response) -> Trial {
  join = series.joining.joins[position]
  pick = Pick {
    one: series.strands[join.earlier].id,
    other: series.strands[join.later].id,
    periods: [shared.period],
    reason: if join.pick() is some(hers) and hers.periods == [shared.period] {
      hers.reason
    } else {
      ""
    },
  }

  change = shared.ratio().over(join.factor)
  effect = response.effect(Map.of([position], it => (it, change)))
  Trial { join: position, pick, change, effect: effect.reduced() }
}

// Every total is the same growth times its effect, so totals compare as their effects do.
fn Span.is_wider_than(self, other: Span) -> Bool {
  other.highest.effect.plus(@lowest.effect).is_below(@highest.effect.plus(other.lowest.effect))
}

fn extreme(tried: Trial, response: Response, measured: Trend) -> Extreme {
  Extreme { period: tried.pick.earliest(), outcome: outcome([tried], response, measured) }
}

fn outcome(trials: [Trial], response: Response, measured: Trend) -> Outcome {
  effect = response.effect(Map.of(trials, it => (it.join, it.change)))
  Outcome {
    picks: trials.map(it => it.pick),
    trend: Trend { ..measured, growth: measured.growth.times(effect) },
  }
}
