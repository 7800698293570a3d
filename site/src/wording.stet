// How figures are put into words, on the page and in what it exports.
import ./period { Period, month_names }
import ./point { Point }
import ./ratio { Ratio, with_point }
import ./trend { Trend }

// How far a total, or a change on a year earlier, is from level, such as "12.5%".
pub fn amount(change: Trend) -> Text { "{with_point(change.tenths_of_percent(), 1)}%" }

// The same with its sign, unless it rounds to zero.
pub fn signed_amount(change: Trend) -> Text {
  sign = if change.tenths_of_percent().is_zero() {
    ""
  } else if change.is_fall() {
    "−"
  } else {
    "+"
  }

  "{sign}{amount(change)}"
}

// Any other fraction as a percentage with its sign, such as "+12.5%".
pub fn signed_percent(fraction: F64, places: Size = 1) -> Text {
  "{signed(fraction * 100.0, places)}%"
}

pub fn percent(fraction: F64) -> Text { "{(fraction.abs() * 100.0).to_fixed(1)}%" }

// A number that rounds to zero has no sign.
pub fn signed(number: F64, places: Size = 1) -> Text {
  digits = number.abs().to_fixed(places)
  if digits == F64(0).to_fixed(places) { return digits }
  if number < 0.0 { "−{digits}" } else { "+{digits}" }
}

// Four places, or as many more as a small factor needs to show four digits.
pub fn factor(ratio: Ratio) -> Text {
  zeros = (-ratio.to_float().log10()).floor().to_int_clamped(0, 20)
  ratio.to_fixed(4 + zeros)
}

// As in "Jan, Feb and Mar".
pub fn listed(items: [Text]) -> Text {
  last = items.last() else return ""
  if items.size == 1 { last } else { "{items[..items.size - 1].join(", ")} and {last}" }
}

// The same, but a long list ends as in "and 12 more".
pub fn listed_briefly(items: [Text]) -> Text {
  if items.size <= 4 {
    listed(items)
  } else {
    listed(items[..3].list() + ["{items.size - 3} more"])
  }
}

// Just these periods, which are in order, as in "2009 to 2011 and 2014".
pub fn periods(named: [Period]) -> Text {
  listed(period.runs(named).map(((first, last)) => period.span_label(first, last)))
}

// Which months an incomplete period lacks, as in "lacks Feb and Mar".
pub fn lacking(point: Point) -> Text {
  months = point.missing_months().map(month => Text(month_names[month % 12].first_bytes(3)))
  if months.size > 3 { "only {point.parts.size} of 12 months" } else { "lacks {listed(months)}" }
}

// What ends a list that's cut short.
pub fn more(count: Int) -> Text {
  "There {if count == 1 { "is" } else { "are" }} {count.with_commas()} more."
}

pub fn base_label(base: Period) -> Text { "{base.label()} = 100" }

pub fn capitalized(word: Str) -> Text {
  word.first_bytes(1).upper_ascii() + word[word.first_bytes(1).size..]
}
