// What leaves the page: the series as CSV, and a note of the method to go with it.
import csv
import ./comparison { Alternative }
import ./leeway { Leeway }
import ./leeway_notes
import ./overlap { Method }
import ./percentage
import ./seam_notes
import ./seams { joins_without_seams, published_period, seams_of }
import ./series { Series }
import ./study { Study }
import ./summaries
import ./trend { Trend }
import ./unused { unused_overlaps }
import ./unused_notes
import ./wording

// Rows are only comparable if they have the same piece, so every row says which it's in.
pub fn series_csv(series: Series, study: Study) -> Text {
  pieces = trend.pieces(series)
  seams = seams_of(series)
  var writer = csv.Writer.for_people(',')
  headings: List<Text> = [
    "period", "index", "index_after_inflation", "piece", "base", "coverage", "sources", "seams",
    "change_on_year", "change_on_year_after_inflation",
  ]
  writer.write_row(headings.filter(it => series.is_real or not it.ends_with("_after_inflation")))
  for position, point in series.points {
    at = pieces.find_where(it => it.id == point.piece) else panic("every point is in a piece")
    writer.write_cell(point.period.code())
    writer.write_cell(point.value.to_fixed(6))
    if series.is_real { writer.write_cell(point.real?.to_fixed(6) else "") }
    writer.write_cell("{at + 1}")
    writer.write_cell(wording.base_label(pieces[at].base))
    writer.write_cell(
      if point.is_complete() { "complete" } else { "incomplete: {wording.lacking(point)}" }
    )
    writer.write_cell(point.sources().map(id => study.name_of(id)).join("; "))
    writer.write_cell(seam_notes.seams_in(point, seams).join("; "))
    writer.write_cell(change_cell(series, position, is_real: false))
    if series.is_real {
      writer.write_cell(change_cell(series, position, is_real: true))
    }

    writer.end_row()
  }

  writer.take_text()
}

fn change_cell(series: Series, position: Size, is_real: Bool) -> Text {
  trend.on_year_earlier(series, position, is_real).map(it => percentage.exact_for_csv(it)) else ""
}

pub data Section { key title: Text, lines: List<Text> }

pub fn method_note(
  series: Series,
  study: Study,
  measured: Trend?,
  alternatives: [Alternative],
  leeway: Leeway?,
) -> List<Section> {
  var result = List<Text>(), by_overlap = List<Text>()
  if measured is some(found) {
    result.push(
      "{summaries.subject(series)} {summaries.movement(found)} {summaries.stretch(found)}. {summaries.pace(found, alternatives)}"
    )
  }

  if leeway is some(found) {
    result.push(leeway_notes.summary(found))
    by_overlap = leeway_notes.note_lines(found, series, study)
  }

  [
    Section { title: "Result", lines: result },
    Section { title: "Sources", lines: source_lines(series, study) },
    Section { title: "Method", lines: method_lines(series, study) },
    Section { title: "Seams", lines: seam_lines(series, study) },
    Section {
      title: unused_notes.title,
      lines: unused_notes.lines_of(unused_overlaps(series), series, study),
    },
    Section { title: leeway_notes.title, lines: by_overlap },
    Section {
      title: "Incomplete periods",
      lines: series.points
        .filter(it => not it.is_complete())
        .map(it => "{it.period.label()}: {wording.lacking(it)}."),
    },
  ].filter(section => not section.lines.is_empty())
}

pub fn as_text(title: Str, sections: [Section]) -> Text {
  blocks =
    sections.map(section => ([section.title] + section.lines.map(line => "- {line}")).join("\n"))
  ([Text(title)] + blocks).filter(block => not block.is_blank()).join("\n\n") + "\n"
}

fn source_lines(series: Series, study: Study) -> List<Text> {
  var lines = List<Text>()
  for position, strand in series.strands {
    use = series.factor_of(position).map(it => "Multiplied by {wording.factor(it)} in all.")
      else "Not in the series, since a separate fragment has its periods."
    for edition in strand.editions.sorted_by(it => it.issued) {
      published = study.fragment(edition.source)?.details.published
          .map(it => ", published {it.label()}")
        else ""
      figures = edition.figures
      lines.push(
        "{study.name_of(edition.source)}{published}: {figures.interval().adjective}, {figures.span_label()}. {use}"
      )
    }
  }

  lines
}

fn method_lines(series: Series, study: Study) -> List<Text> {
  choices = study.choices
  var lines: List<Text> = [
    "The series is {series.interval.adjective}. Finer figures are averaged, with each month weighted equally.",
    "Where a figure was revised, the {if choices.vintage == :latest { "latest" } else { "first" }} edition is used.",
    "Fragments are matched on {matched_on(series, choices.method)}, and the {choices.keep.label.lower_ascii()} supplies a shared period, unless the other has more of its months.",
  ]
  for piece in trend.pieces(series) {
    lines.push("For {piece.label()}, {wording.base_label(piece.base)}.")
  }

  if series.is_real and study.inflation is some(inflation) {
    lines.push(
      "Values are divided by “{inflation.name}”, over the same months. {summaries.of_inflation(series)}"
    )
  }

  lines
}

fn matched_on(series: Series, method: Method) -> Text {
  (joins, usual) = (series.joining.joins, "the {method.label.lower_ascii()}")
  if joins.all(join => join.pick() is none) { return usual }
  if joins.any(join => join.basis is :overlap(_, none)) {
    "{usual}, except where you chose the periods"
  } else {
    "the periods that you chose"
  }
}

fn seam_lines(series: Series, study: Study) -> List<Text> {
  seams = seams_of(series)
  seams.map(seam => {
    (from, to) =
      (study.name_of(seam.before.reading.source), study.name_of(seam.after.reading.source))
    place = "{seam_notes.title_of(seam)} at {published_period(series, seam.after).label()}"
    "{place}, from “{from}” to “{to}”. {seam_notes.explain_seam(seam, series, study)}"
  })
    + joins_without_seams(series, seams).map(join => {
      other = study.name_of(seam_notes.strand_source(series, join.later))
      "{seam_notes.join_title(join)} with “{other}”, which makes no seam. {seam_notes.explain_join(join, series, study)}"
    })
}
