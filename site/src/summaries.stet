// What each step of the pipeline did, and what came of it, in a sentence or two.
import ./comparison { Alternative }
import ./figures { difference }
import ./percentage
import ./series { Series }
import ./study { Study }
import ./trend { Trend }
import ./wording

pub fn of_alignment(series: Series) -> Text {
  noun = series.interval.noun
  averaged =
    series.strands.filter(it => it.interval() != series.interval).sum(it => it.editions.size)
  incomplete = series.points.count(point => not point.is_complete())
  sentences([
    if averaged == 0 {
      "Nothing needs averaging."
    } else {
      "{counted(averaged, "fragment")} averaged into {noun}s."
    },
    if incomplete == 0 { "" } else { "{counted(incomplete, noun)} incomplete." },
  ])
}

pub fn of_revisions(series: Series) -> Text {
  if series.strands.all(it => it.editions.size == 1) { return "No fragment has a revision." }
  revisions = series.strands.flat_map(strand => strand.revisions())
  largest = revisions.map(it => difference(it.kept.level, it.set_aside.level)).max()
    else return "The editions agree wherever they meet."
  periods = series.strands.sum(strand => Set.of(strand.revisions().map(it => it.period)).size)
  "{counted(periods, "figure")} revised, by up to {percentage.from_float(largest)}."
}

pub fn of_joins(series: Series, study: Study) -> Text {
  joins = series.joining.joins
  overlaps = joins.count(join => join.basis is :overlap(_, _))
  picked = joins.count(join => join.pick() is not none)
  pieces = Set.of(series.points.map(point => point.piece))
  sentences([
    if overlaps == 0 { "No fragments overlap." } else { "{counted(overlaps, "overlap")} used." },
    if picked == 0 { "" } else { "{counted(picked, "overlap")} matched on your own periods." },
    if pieces.size > 1 {
      "The series is in {pieces.size} pieces, which nothing connects."
    } else {
      ""
    },
    of_other_pieces(series, pieces, study),
  ])
}

// Separate fragments can lose all of their periods to the pieces that make up the series.
fn of_other_pieces(series: Series, pieces: Set<Size>, study: Study) -> Text {
  var names = List<Text>()
  for position, strand in series.strands {
    if pieces.has(series.joining.pieces[position]) { continue }
    for edition in strand.editions.sorted_by(it => it.issued) {
      names.push("“{study.name_of(edition.source)}”")
    }
  }

  match names.size {
    0 => ""
    1 => "{names[0]} supplies no period, and nothing connects it to the series."
    else => "{wording.listed(names)} supply no period, and nothing connects them to the series."
  }
}

pub fn of_inflation(series: Series) -> Text {
  if not series.is_real { return "" }
  unknown = series.points.count(point => point.real is none)
  if unknown == 0 { return "That covers the whole series." }
  "{counted(unknown, series.interval.noun)} not covered by it, and left without a real value."
}

// The headline is these three in a row.
pub fn subject(series: Series) -> Str {
  if series.is_real { "After inflation, prices" } else { "Prices" }
}

pub fn movement(measured: Trend) -> Text {
  amount = percentage.exact(measured)
  if amount == "0.0%" { return "ended level" }
  if measured.is_fall() { "fell {amount}" } else { "rose {amount}" }
}

pub fn stretch(measured: Trend) -> Text { "from {measured.from.label()} to {measured.to.label()}" }

pub fn pace(measured: Trend, alternatives: [Alternative]) -> Text {
  sentences([
    "That’s {percentage.from_float_signed(measured.yearly(), places: 2)} a year.",
    sensitivity(alternatives),
  ])
}

fn sensitivity(alternatives: [Alternative]) -> Text {
  if alternatives.size < 2 { return "" }
  (low, high) = comparison.range(alternatives) else return ""
  (from, to) = (percentage.exact_signed(low), percentage.exact_signed(high))
  if from == to { return "Other joining choices give the same total." }
  "Other joining choices give totals from {from} to {to}."
}

// As in "1 fragment is" or "2 fragments are".
fn counted(count: Int, noun: Str) -> Text { count.with_noun("{noun} is", "{noun}s are") }

fn sentences(parts: [Text]) -> Text { parts.filter(part => not part.is_empty()).join(" ") }
