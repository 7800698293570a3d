// The table never builds the series again, so these do, for every period of every used overlap.
// The fragments are short, so that several often make up an end of the headline, and their figures
// are few, so that totals often tie.
import random { Rng }
import ./link { Link }
import ./helpers { at, inputs_for }
import ./leeway { Outcome, overlap_by_overlap }
import ./paste { read_paste }
import ./period { Interval }
import ./pick { Pick }
import ./series { Choices, Inputs, build }
import ./splice { Keep }
import ./strand { Vintage }
import ./study { Details, Inflation, Study }
import ./trend { Stretch }

fn one_of<T: Copy>(edit rng: Rng, items: [T]) -> T { items[rng.below(items.size)] }

fn draw_text(edit rng: Rng, first: Int, months: Int, interval: Interval) -> Text {
  period.covering(first, first + months, interval)
    .filter(it => { it.start <= first or rng.chance(0.85) })
    .map(it => { "{it.code()} {one_of(edit rng, [60, 80, 90, 120])}" })
    .join("\n")
}

fn draw_study(edit rng: Rng) -> Study {
  var study = Study(), first = 2000 * 12 - rng.below(3)
  for _ in 0..2 + rng.below(8) {
    interval = one_of(edit rng, [Interval.month, :month, :month, :quarter])
    text = draw_text(edit rng, first, 5 + rng.below(9), interval)
    id = study.add(Details { name: "Report", text })
    if rng.chance(0.2) {
      revised = draw_text(edit rng, first, rng.below(9), interval)
      study.add(Details { name: "Revision", text: revised, revises: id })
      study.set_used(id, rng.chance(0.5))
    }

    first += rng.below(8)
  }

  ids = study.fragments.map(it => it.id)
  (earlier, later) = (one_of(edit rng, ids), one_of(edit rng, ids))
  study.link(Link { earlier, from: at("2000"), later, to: at("2000"), jump: :factor(3), note: "" })

  for _ in 0..rng.below(6) {
    one = one_of(edit rng, study.fragments)
    periods = one.figures()?.periods() else panic("it's readable")
    other = one.id + one_of(edit rng, [-2, -1, 1, 2])
    study.pick_periods([Pick { one: one.id, other, periods: periods[rng.below(periods.size)..] }])
  }

  study.inflation = Inflation { name: "CPI", text: draw_text(edit rng, 1999 * 12, 200, :quarter) }
  study.choices = Choices {
    interval: one_of(edit rng, [Interval.month, :quarter, :year, :year]),
    vintage: one_of(edit rng, Vintage.all),
    keep: one_of(edit rng, Keep.all),
    is_real: rng.chance(0.2),
  }

  from = 2000 * 12 + rng.below(18)
  if rng.chance(0.5) {
    study.stretch = Stretch { from, to: from + 1 + rng.below(18) }
  }

  study
}

fn series_of(study: Study) -> Series {
  prices = read_paste(study.inflation?.text else "").figures
  build(Inputs { ..inputs_for(study), prices }, study.choices)
}

// The headline once she has saved these picks, with its growth in its lowest terms.
fn headline_with(picks: [Pick], take study: Study) -> Trend {
  study.pick_periods(picks)
  lowest_terms(trend.headline(series_of(study), study.stretch) else panic("it still has a trend"))
}

fn lowest_terms(found: Trend) -> Trend { Trend { ..found, growth: found.growth.reduced() } }

fn is_what_use_gives(outcome: Outcome, study: Study) -> Bool {
  lowest_terms(outcome.trend) == headline_with(outcome.picks, study)
}

data Tried { earlier: Size, later: Size, lowest: Pick, highest: Pick, width: F64 }

test "each total is exactly what Use gives, and no choice of periods goes outside its row" (
  seed: u32,
) {
  set_time_limit(120s)
  var rng = random.new(seed), tried = List<Tried>()
  study = draw_study(edit rng)
  series = series_of(study)
  measured = trend.headline(series, study.stretch) else return
  for join in series.joining.joins.sorted_by(it => (it.earlier, it.later)) {
    :overlap(shared, _) = join.basis else continue
    (one, other) = (series.strands[join.earlier].id, series.strands[join.later].id)
    alone = shared.map(it => Pick { one, other, periods: [it.period] })
    totals = alone.map(it => headline_with([it], study).growth)
    (some(low), some(high)) = (
      totals.find_where(it => not totals.any(rival => rival.is_below(it))),
      totals.find_where(it => not totals.any(rival => it.is_below(rival))),
    ) else panic("an overlap has a period")

    periods =
      shared.map(it => it.period).filter(it => { it == shared[0].period or rng.chance(0.5) })
    several = headline_with([Pick { one, other, periods }], study).growth
    expect not several.is_below(totals[low]) and not totals[high].is_below(several)
    if low == high { continue }
    tried.push(Tried {
      earlier: join.earlier,
      later: join.later,
      lowest: alone[low],
      highest: alone[high],
      width: totals[high].to_float() - totals[low].to_float(),
    })
  }

  found = overlap_by_overlap(series, measured)
  expect (found?.shown.size else 0) == tried.size
  table = found else return
  var narrowest = F64.max_value()
  for row in table.shown {
    expected = tried.first_where(it => (it.earlier, it.later) == (row.earlier, row.later))
      else panic("that overlap can't move the total")
    expect row.lowest.outcome.picks == [expected.lowest]
    expect row.highest.outcome.picks == [expected.highest]
    for it in [row.lowest, row.highest] {
      expect it.outcome.picks[0].periods == [it.period] and is_what_use_gives(it.outcome, study)
    }

    expect expected.width <= narrowest + 1e-9
    narrowest = expected.width
  }

  expect table.lowest.picks == tried.map(it => it.lowest) and is_what_use_gives(table.lowest, study)
  expect table.highest.picks == tried.map(it => it.highest)
  expect is_what_use_gives(table.highest, study)
}
