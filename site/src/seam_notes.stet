// What was done at a seam, in words. The page and the method note both use these.
import ./link { Link }
import ./joins { Join }
import ./overlap { Method, Shared }
import ./percentage
import ./period
import ./pick { Pick }
import ./point { Point }
import ./seams { Seam, published_period }
import ./series { Series }
import ./study { Study }
import ./wording

pub fn title_of(seam: Seam) -> Str {
  match seam.kind {
    :revision => "Revision"
    :joined(join) => join_title(join)
    :indirect => "Linked through others"
    :apart => "Break"
  }
}

pub fn join_title(join: Join) -> Str {
  if join.basis is :overlap(_, _) { "Overlap" } else { "Your link" }
}

// The seams at the start of a period or inside it, as in "2: Overlap".
pub fn seams_in(point: Point, seams: [Seam]) -> List<Text> {
  seams
    .filter(seam => point.period.start <= seam.after.month < point.period.end())
    .map(seam => "{seam.number}: {title_of(seam)}")
}

// A strand goes by the name of its first edition that's in use.
pub fn strand_source(series: Series, strand: Size) -> Int {
  series.strands[strand].editions.min_by(edition => edition.issued)?.source
    else panic("a strand has an edition")
}

pub fn pair_name(earlier: Size, later: Size, series: Series, study: Study) -> Text {
  (first, second) = (strand_source(series, earlier), strand_source(series, later))
  "“{study.name_of(first)}” with “{study.name_of(second)}”"
}

pub fn explain_seam(seam: Seam, series: Series, study: Study) -> Text {
  (before, after) = (seam.before, seam.after)
  match seam.kind {
    :revision => explain_revision(seam, series)
    :joined(join) => explain_join(join, series, study)
    :indirect => {
      factor = series.joining.factors[before.strand].over(series.joining.factors[after.strand])
      "These two are linked by way of other fragments. In all, {quoted(before.strand, series, study)} is multiplied by {wording.factor(factor)} to match."
    }
    :apart => {
      (last, next) = (published_period(series, before), published_period(series, after))
      "No complete shared period connects {last.label()} to {next.label()}, so the levels on either side can’t be compared."
    }
  }
}

fn explain_revision(seam: Seam, series: Series) -> Text {
  editions = series.strands[seam.after.strand].editions
  (before, after) = (seam.before.reading.source, seam.after.reading.source)
  figures = editions.filter(it => it.source == before or it.source == after).map(it => it.figures)
  opening = "These are editions of one index, so neither is rescaled to match the other."
  largest = figures[0].largest_difference(figures[1]) else return opening
  "{opening} Where both have a figure, they differ by up to {percentage.from_float(largest)}."
}

pub fn explain_join(join: Join, series: Series, study: Study) -> Text {
  scaling = "{quoted(join.earlier, series, study)} is multiplied by {wording.factor(join.factor)}"
  match join.basis {
    :overlap(shared, none) => "{scaling} to match {explain_overlap(shared, study.choices.method)}"
    :overlap(shared, some(pick)) => "{scaling} to match {explain_pick(shared, pick)}"
    :supplied(link) => {
      reason = if link.note.is_empty() { "" } else { " Source: {link.note}" }
      "{scaling}, on the supplied assumption that {assumption_of(link)}.{reason}"
    }
  }
}

fn explain_overlap(shared: [Shared], method: Method) -> Text {
  used = method.periods_used(shared)
  span = period.span_label(used[0].period, used[used.size - 1].period)
  "{if used.size == 1 { "in" } else { "over" }} {span}. {explain_drift(shared)}"
}

fn explain_pick(shared: [Shared], pick: Pick) -> Text {
  used = pick.periods_used(shared).map(it => it.period)
  place = "{if used.size == 1 { "in" } else { "over" }} {wording.periods(used)}"
  reason = if pick.reason.is_empty() { "" } else { " Reason: {pick.reason}" }
  "{place}, which you chose. {explain_drift(shared)}{reason}"
}

fn explain_drift(shared: [Shared]) -> Text {
  noun = shared[0].period.interval.noun
  if shared.size == 1 {
    return "That’s the only {noun} they share, so nothing checks it."
  }

  "Across their {shared.size} shared {noun}s, the two drift apart by up to {percentage.from_float(overlap.spread(shared))}."
}

// It's none if all of her periods are still shared.
pub fn explain_lost_periods(shared: [Shared], pick: Pick) -> Text? {
  lost = pick.periods.filter(it => not shared.any(kept => kept.period == it))
  if lost.is_empty() { return none }
  "{wording.periods(lost)} {if lost.size == 1 { "is" } else { "are" }} no longer shared."
}

pub fn assumption_of(link: Link) -> Text {
  match link.jump {
    :same_base => "both have the same base"
    :factor(factor) => "the linking factor is {factor.text().without_trailing_zeros()}"
    :change(percent) => {
      verb = if percent < 0 { "fell" } else { "rose" }
      "prices {verb} {percent.abs().text().without_trailing_zeros()}% from {link.from.label()} to {link.to.label()}"
    }
  }
}

fn quoted(strand: Size, series: Series, study: Study) -> Text {
  name = "“{study.name_of(strand_source(series, strand))}”"
  if series.strands[strand].editions.size > 1 { "{name}, in each edition," } else { name }
}
