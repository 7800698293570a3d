// A slow, plain model of the whole pipeline, in floats, written from README.md. It calls none of
// the program's code. A random study is pasted in, and the CSV, the headline and the comparison are
// read back, so this covers the code on either side of what's proved.
import csv
import random { Rng }
import ./link { Link, Factor, Jump, Percent }
import ./comparison
import ./helpers { inputs_for }
import ./overlap { Method }
import ./paste { read_paste }
import ./period { Interval, Period }
import ./pick { Pick }
import ./report { series_csv }
import ./series { Choices, Inputs, build }
import ./splice { Keep }
import ./strand { Vintage }
import ./study { Details, Study }
import ./summaries
import ./trend
import ./unused { unused_overlaps }

// `levels` has each month, so a quarter's figure is there three times. A higher `age` is newer.
data Printing { name: Text, age: Int, levels: Map<Int, Int> }
data Report { id: Int, step: Int, printings: List<Printing> }

data Market {
  reports: List<Report>,
  links: List<Link>,
  picks: List<Pick>,
  prices: Map<Int, Int>,
  price_step: Int,
}

// A report once its revisions have been chosen among. `scaled_to` has those that it was matched to.
data Line {
  id: Int,
  step: Int,
  figures: Map<Int, (Text, F64)>,
  piece: Int,
  scale: F64 = 1.0,
  scaled_to: List<Int> = [],
}

data Row { start: Int, piece: Int, is_complete: Bool, sources: List<Text>, value: F64, real: F64? }

fn mean(numbers: [F64]) -> F64 { numbers.sum() / F64(numbers.size) }

fn months_from(start: Int, count: Int) -> List<Int> { List.filled_by(count, at => start + at) }

fn line_of(report: Report, vintage: Vintage) -> Line {
  var figures = Map<Int, (Text, F64)>()
  for printing in report.printings.sorted_by(it => if vintage == :latest {
    it.age
  } else {
    -it.age
  }) {
    for month, level in printing.levels { figures[month] = (printing.name, F64(level)) }
  }

  Line { id: report.id, step: report.step, figures, piece: report.id }
}

fn shared_months(a: Line, b: Line) -> List<Int> {
  step = max(a.step, b.step)
  a.figures.keys()
    .sorted()
    .filter(
      month => months_from(month - month % step, step)
        .all(it => a.figures.has(it) and b.figures.has(it))
    )
}

fn overlap_factor(a: Line, b: Line, method: Method) -> F64? {
  (step, shared) = (max(a.step, b.step), shared_months(a, b))
  if shared.is_empty() { return none }
  used = match method {
    :whole => shared[..]
    :first => shared[..step]
    :last => shared[shared.size - step..]
  }

  used.sum(month => b.figures[month].1) / used.sum(month => a.figures[month].1)
}

fn picked_factor(a: Line, b: Line, picked: Pick) -> F64? {
  step = max(a.step, b.step)
  used = shared_months(a, b).filter(
    month => picked.periods.any(
      it => it.interval.months == step and it.start == month - month % step
    )
  )
  if used.is_empty() { return none }
  used.sum(month => b.figures[month].1) / used.sum(month => a.figures[month].1)
}

fn link_factor(a: Line, b: Line, link: Link) -> F64? {
  match link.jump {
    :same_base => 1.0
    :factor(factor) => F64(factor.units) / 1e6
    :change(percent) => (try b.figures.get(link.to.start)).1
      / ((try a.figures.get(link.from.start)).1 * (1.0 + F64(percent.units) / 1e8))
  }
}

fn connect(edit lines: List<Line>, a: Int, b: Int, factor: F64?) {
  (moved, target) = (lines[a].piece, lines[b].piece)
  shift = (factor else return) * lines[b].scale / lines[a].scale
  if moved != target { lines[a].scaled_to.push(lines[b].id) }
  for edit line in lines {
    if line.piece == moved and moved != target {
      line.piece = target
      line.scale *= shift
    }
  }
}

fn joined(market: Market, choices: Choices) -> List<Line> {
  var lines = market.reports
    .map(report => line_of(report, choices.vintage))
    .sorted_by(it => (it.figures.keys().max() else 0, it.figures.keys().min() else 0, it.id))
  for picked in market.picks {
    one = lines.find_where(it => it.id == picked.one) else continue
    other = lines.find_where(it => it.id == picked.other) else continue
    (a, b) = (min(one, other), max(one, other))
    factor = picked_factor(lines[a], lines[b], picked)
    connect(edit lines, a, b, factor)
  }

  for distance in 1..lines.size {
    for a in 0..lines.size - distance {
      factor = overlap_factor(lines[a], lines[a + distance], choices.method)
      connect(edit lines, a, a + distance, factor)
    }
  }

  for link in market.links {
    a = lines.find_where(it => it.id == link.earlier) else continue
    b = lines.find_where(it => it.id == link.later) else continue
    factor = link_factor(lines[a], lines[b], link)
    connect(edit lines, a, b, factor)
  }

  lines
}

// Each overlap that set no factor and shows a gap: its lines, its number of periods and that gap.
fn unused_of(lines: [Line]) -> List<(Int, Int, Int, F64)> {
  var found = List<(Int, Int, Int, F64)>()
  for at, a in lines {
    for further in at + 1..lines.size {
      b = lines[further]
      gaps = shared_months(a, b).chunks(max(a.step, b.step)).list().map(months => {
        ours = a.scale * mean(months.map(it => a.figures[it].1))
        theirs = b.scale * mean(months.map(it => b.figures[it].1))
        max(ours, theirs) / min(ours, theirs) - 1.0
      })

      if not a.scaled_to.has(b.id) and gaps.max() is some(gap) and gap >= 0.0005 {
        found.push((at, further, gaps.size, gap))
      }
    }
  }

  found
}

fn step_of(market: Market, choices: Choices) -> Int {
  steps = market.reports.map(it => it.step) + [choices.interval.months]
  max(steps.max() else 1, if choices.is_real { market.price_step } else { 1 })
}

// Each of these months that a piece has at one interval, with its source and its scaled figure.
fn months_in(months: [Int], ranked: [Line], piece: Int, step: Int) -> List<(Int, Text, F64)> {
  months.filter_map(month => {
    line =
      try ranked.first_where(it => it.piece == piece and it.step == step and it.figures.has(month))
    (month, line.figures[month].0, line.figures[month].1 * line.scale)
  })
}

// Any quarter of which the other interval has more months comes wholly from that one.
fn year_led_by(lead: Line, months: [Int], ranked: [Line]) -> List<(Int, Text, F64)> {
  months.chunks(3).list().flat_map(quarter => {
    ours = months_in(quarter, ranked, lead.piece, lead.step)
    theirs = months_in(quarter, ranked, lead.piece, if lead.step == 1 { 3 } else { 1 })
    if theirs.size > ours.size { theirs } else { ours }
  })
}

// The rows before they're put on a base.
fn rows_of(market: Market, choices: Choices) -> List<Row> {
  step = step_of(market, choices)
  var lines = joined(market, choices), rows = List<Row>()
  if choices.keep == :later { lines.reverse() }
  for start in 2000 * 12..2010 * 12 by step {
    months = months_from(start, step)
    ranked = lines.sorted_by(line => -months.count(month => line.figures.has(month)))

    // A piece is led by the interval that has the most months, or else by the better fragment. Of
    // pieces with as many months in all, the same rules choose one.
    leads = ranked.sorted_by(lead => -months_in(months, ranked, lead.piece, lead.step).size)
    var best = List<(Int, Text, F64)>(), piece = 0
    for lead in leads {
      if leads.first_where(it => it.piece == lead.piece)?.id != lead.id { continue }
      found = if step == 12 {
        year_led_by(lead, months, ranked)
      } else {
        months_in(months, ranked, lead.piece, lead.step)
      }

      if found.size > best.size {
        best = found
        piece = lead.piece
      }
    }

    if best.is_empty() { continue }
    value = mean(best.map(it => it.2))
    prices = best.filter_map(it => F64(try market.prices.get(it.0)))
    real = if choices.is_real and prices.size == best.size {
      some(value / mean(prices))
    } else {
      none
    }

    sources = Set.of(best.map(it => it.1)).keys()
    rows.push(Row { start, piece, is_complete: best.size == step, sources, value, real })
  }

  rows
}

fn base_of(rows: [Row], piece: Int, year: Int?, step: Int) -> List<Row> {
  own = rows.filter(it => it.piece == piece)
  known = own.filter(it => it.real is not none or own.all(other => other.real is none))
  in_year = known.filter(it => it.is_complete and it.start / 12 == year)
  if in_year.size * step == 12 {
    in_year
  } else {
    [known.first_where(it => it.is_complete) else known[0]]
  }
}

fn change_between(rows: [Row], from: Int, to: Int, is_real: Bool) -> F64? {
  (a, b) =
    (try rows.first_where(it => it.start == from), try rows.first_where(it => it.start == to))
  if a.piece != b.piece or not a.is_complete or not b.is_complete { return none }
  (if is_real { (try b.real) / (try a.real) } else { b.value / a.value }) - 1.0
}

// The first and last firm periods of the longest piece that has two, or the later of two as long.
fn headline_of(rows: [Row], is_real: Bool) -> (Int, Int)? {
  firm = rows.filter(it => it.is_complete and (not is_real or it.real is not none))
  lead = try rows
    .filter(row => firm.count(it => it.piece == row.piece) > 1)
    .max_by(row => (rows.count(it => it.piece == row.piece), row.start))
  ends = firm.filter(it => it.piece == lead.piece)
  (ends[0].start, ends[ends.size - 1].start)
}

fn code_of(start: Int, step: Int) -> Text {
  match step {
    1 => "{start / 12}-{(start % 12 + 1).zero_pad(2)}"
    3 => "{start / 12}-Q{start % 12 / 3 + 1}"
    else => "{start / 12}"
  }
}

fn label_of(start: Int, step: Int) -> Text {
  name = "Jan Feb Mar Apr May Jun Jul Aug Sep Oct Nov Dec".words().list()[start % 12]
  if step == 1 { "{name} {start / 12}" } else { code_of(start, step).replace("-", " ") }
}

// Up to `most` months of figures with a few holes, always including the period of `start`.
fn draw_levels(edit rng: Rng, start: Int, step: Int, most: Int) -> Map<Int, Int> {
  var levels = Map<Int, Int>()
  first = start - start % step
  for at in first..=first + rng.below(most) by step {
    level = 50 + rng.below(150)
    if at == first or rng.chance(0.93) {
      for month in at..at + step { levels[month] = level }
    }
  }

  levels
}

fn text_of(levels: Map<Int, Int>, step: Int) -> Text {
  levels.keys()
    .filter(it => it % step == 0)
    .map(it => "{code_of(it, step)} {levels[it]}")
    .join("\n")
}

fn pick<T: Copy>(edit rng: Rng, items: [T]) -> T { items[rng.below(items.size)] }

// Pastes a report and up to two revisions, of which any may be unticked.
fn draw_report(edit rng: Rng, edit study: Study) -> Report {
  step = pick(edit rng, [1, 1, 1, 1, 1, 1, 3, 3, 3, 3, 12])
  start = 2000 * 12 + rng.below(36)
  var report = Report { id: study.fragments.size + 1, step, printings: [] }
  for edition in 0..pick(edit rng, [1, 1, 2, 3]) {
    name = "Report {study.fragments.size + 1}"
    levels = draw_levels(edit rng, start, step, 24)
    year = pick(edit rng, [none, some(2011), some(2012), some(2013)])
    id = study.add(Details {
      name,
      text: text_of(levels, step),
      published: year.map(it => Period { interval: :year, start: it * 12 }),
      revises: if edition == 0 { none } else { report.id },
    })

    age = if edition == 0 { 0 } else { (year else 9999) * 10 + edition }
    study.set_used(id, rng.chance(0.9))
    if study.fragment(id)?.is_used == true { report.printings.push(Printing { name, age, levels }) }
  }

  report
}

fn draw_period(edit rng: Rng, report: Report) -> Period {
  month = pick(edit rng, report.printings[0].levels.keys()) + pick(edit rng, [0, 0, 0, 12])
  interval = Interval.all.first_where(it => it.months == report.step) else panic("it's an interval")
  Period { interval, start: month - month % report.step }
}

fn draw_market(edit rng: Rng, edit study: Study) -> Market {
  var reports = List<Report>()
  for _ in 0..1 + rng.below(5) {
    report = draw_report(edit rng, edit study)
    if not report.printings.is_empty() { reports.push(report) }
  }

  for _ in 0..rng.below(reports.size + 1) {
    (a, b) = (pick(edit rng, reports), pick(edit rng, reports))
    (from, to) = (draw_period(edit rng, a), draw_period(edit rng, b))
    jump = pick(edit rng, [Jump.same_base, :factor(0.61), :change(4.5), :change(-20)])
    study.link(Link { earlier: a.id, from, later: b.id, to, jump, note: "" })
  }

  var picks = List<Pick>()
  for _ in 0..rng.below(3) * reports.size {
    (a, b) = (pick(edit rng, reports), pick(edit rng, reports))
    periods = List.filled_by(1 + rng.below(6), _ => { draw_period(edit rng, a) })
    picked = Pick { one: a.id, other: b.id, periods }
    study.pick_periods([picked])
    picks.retain(it => [it.one, it.other].sorted() != [a.id, b.id].sorted())
    picks.insert(0, picked)
  }

  (price_step, start) = (pick(edit rng, [1, 1, 3]), 2000 * 12 + rng.below(12))
  Market {
    reports,
    links: study.links,
    picks,
    prices: draw_levels(edit rng, start, price_step, 80),
    price_step,
  }
}

fn is_close(found: F64?, expected: F64?) -> Bool {
  if found is some(a) and expected is some(b) { a.is_near(b, 1e-6) } else { found == expected }
}

test "a random study gives the CSV, the headline and the comparison that a plain model does" (
  seed: u32,
) {
  set_time_limit(120s)
  var rng = random.new(seed), study = Study()
  market = draw_market(edit rng, edit study)
  choices = Choices {
    interval: pick(edit rng, [Interval.month, :quarter, :quarter, :year]),
    vintage: pick(edit rng, Vintage.all),
    method: pick(edit rng, Method.all),
    keep: pick(edit rng, Keep.all),
    is_real: rng.chance(0.5),
    base_year: pick(edit rng, [none, some(2001), some(2002), some(1_000_000)]),
  }

  inputs = Inputs {
    ..inputs_for(study),
    prices: read_paste(text_of(market.prices, market.price_step)).figures,
  }

  series = build(inputs, choices)
  (rows, step) = (rows_of(market, choices), step_of(market, choices))
  table = csv.rows(series_csv(series, study), ',')
  pieces = Set.of(rows.map(it => it.piece)).keys()
  expect table.size == rows.size + 1
  for at, row in rows {
    cells =
      Map.of(months_from(0, table[0].size), column => (table[0][column], table[at + 1][column]))
    base = base_of(rows, row.piece, choices.base_year, step)
    expect cells["period"] == code_of(row.start, step)
    expect is_close(cells["index"].to_float(), 100.0 * row.value / mean(base.map(it => it.value)))
    real = row.real.map(real => 100.0 * real / mean(base.filter_map(it => it.real)))
    expect is_close((cells.get("index_after_inflation") else "").to_float(), real)
    expect cells["piece"] == "{(pieces.find(row.piece) else -1) + 1}"
    expect cells["base"] == "{label_of(base[0].start, base.size * step)} = 100"
    expect (cells["coverage"] == "complete") == row.is_complete
    expect cells["sources"] == row.sources.join("; ")
    for (heading, is_real) in [
      ("change_on_year", false), ("change_on_year_after_inflation", true),
    ] {
      change = change_between(rows, row.start - 12, row.start, is_real)
      expect is_close((cells.get(heading) else "").to_float(), change.map(it => 100.0 * it))
    }
  }

  // The step counts the pieces that the CSV has, and names just the fragments of the others.
  said = summaries.of_joins(series, study)
  expect said.contains("pieces") == (pieces.size > 1)
  expect pieces.size < 2 or said.contains("in {pieces.size} pieces")
  for line in joined(market, choices) {
    for it in market.reports.filter(it => it.id == line.id).flat_map(it => it.printings) {
      expect said.contains("“{it.name}”") == not pieces.has(line.piece)
    }
  }

  (listed, unused) = (unused_overlaps(series).shown, unused_of(joined(market, choices)))
  expect listed.size == unused.size
  for it in listed {
    expected =
      unused.first_where(other => other.0 == it.overlap.earlier and other.1 == it.overlap.later)
    expect expected?.2 == it.overlap.shared.size and is_close(it.gap, expected?.3)
  }

  headline = trend.headline(series, none)
  expect headline.map(it => (Int(it.from.start), Int(it.to.start)))
    == headline_of(rows, choices.is_real)
  chosen = headline else return
  (from, to) = (chosen.from.start, chosen.to.start)
  expect is_close(chosen.change(), change_between(rows, from, to, choices.is_real))

  // Each way of joining is a row, unless it would only repeat one.
  compared = comparison.alternatives(inputs, choices, series, chosen)
  expect compared.count(it => it.choices == choices) == 1
  for vintage in Vintage.all {
    for method in Method.all {
      for keep in Keep.all {
        varied = Choices { ..choices, vintage, method, keep }
        change = change_between(rows_of(market, varied), from, to, choices.is_real)
        if compared.first_where(it => it.choices == varied) is some(row) {
          expect is_close(row.trend.change(), change)
        } else {
          expect change is none or compared.any(it => is_close(it.trend.change(), change))
        }
      }
    }
  }
}
