// How figures are put into words, on the page and in what it exports. Percentages have a file of
// their own.
import ./period { Period, month_names }
import ./point { Point }
import ./ratio { Ratio }

// Four places, or as many more as a small factor needs to show four digits.
pub fn factor(ratio: Ratio) -> Text {
  zeros = (-ratio.to_float().log10()).floor().to_int_clamped(0, 20)
  ratio.to_fixed(4 + zeros)
}

// As in "Jan, Feb and Mar".
pub fn listed(items: [Text]) -> Text {
  last = items.last() else return ""
  if items.size == 1 { last } else { "{items[..items.size - 1].join(", ")} and {last}" }
}

// The same, but a long list ends as in "and 12 more".
pub fn listed_briefly(items: [Text]) -> Text {
  if items.size <= 4 {
    listed(items)
  } else {
    listed(items[..3].list() + ["{items.size - 3} more"])
  }
}

// Just these periods, which are in order, as in "2009 to 2011 and 2014".
pub fn periods(named: [Period]) -> Text {
  listed(period.runs(named).map(((first, last)) => period.span_label(first, last)))
}

// Which months an incomplete period lacks, as in "lacks Feb and Mar".
pub fn lacking(point: Point) -> Text {
  months = point.missing_months().map(month => Text(month_names[month % 12].first_bytes(3)))
  if months.size > 3 { "only {point.parts.size} of 12 months" } else { "lacks {listed(months)}" }
}

// What ends a list that's cut short.
pub fn more(count: Int) -> Text {
  "There {if count == 1 { "is" } else { "are" }} {count.with_commas()} more."
}

pub fn base_label(base: Period) -> Text { "{base.label()} = 100" }

pub fn capitalized(word: Str) -> Text {
  word.first_bytes(1).upper_ascii() + word[word.first_bytes(1).size..]
}
