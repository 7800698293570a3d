// Each overlap's leeway, in words. The page and the method note both use these.
import ./leeway { Extreme, Leeway, Outcome }
import ./percentage
import ./seam_notes
import ./series { Series }
import ./study { Study }
import ./wording

pub const title: Str = "Overlap by overlap"

pub data Line { name: Text, lowest: Text, highest: Text }

// A line for each overlap that's shown, and then one for all of them together.
pub fn lines_of(found: Leeway, series: Series, study: Study) -> List<Line> {
  found.shown.map(row => Line {
    name: seam_notes.pair_name(row.earlier, row.later, series, study),
    lowest: with_period(row.lowest),
    highest: with_period(row.highest),
  }) + [Line { name: "All together", lowest: total(found.lowest), highest: total(found.highest) }]
}

pub fn note_lines(found: Leeway, series: Series, study: Study) -> List<Text> {
  var lines =
    lines_of(found, series, study).map(it => "{it.name}: from {it.lowest} to {it.highest}.")
  if found.more > 0 { lines.insert(found.shown.size, rest(found)) }
  lines
}

pub fn rest(found: Leeway) -> Text {
  "{wording.more(found.more)} “All together” takes in every one."
}

// This goes below the headline.
pub fn summary(found: Leeway) -> Text {
  "Matching each overlap on one period gives {total(found.lowest)} to {total(found.highest)}."
}

fn total(outcome: Outcome) -> Text { percentage.exact_signed(outcome.trend) }

fn with_period(extreme: Extreme) -> Text { "{total(extreme.outcome)} ({extreme.period.label()})" }
