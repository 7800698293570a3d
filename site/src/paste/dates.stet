// What a run of dates stands for, which may be quarters, years or financial years and not months.
import ../period { Interval, Period }
import ./findings { Findings }

// One line can't show what its spelling means, but several that are all alike do.
pub fn settle_spelling(edit found: Findings) {
  if found.entries.size >= 2 and found.entries.all(entry => entry.spelling == :date) {
    return widen_dates(edit found)
  }

  // Among other spellings, a date with no figure is only a title.
  rows = found.entries.filter(entry => entry.spelling != :date or entry.has_figure())
  if rows.size >= 2 and rows.all(entry => entry.spelling == :like_financial_year) {
    found.refuse(
      rows[0].line,
      "These look like financial years, which can’t be used. If they’re months, write them as in Nov 2010.",
    )
  }
}

// Many databases date a quarter or a year by its first or last day. Any other day may be the middle
// of one, or the end of a financial one.
fn widen_dates(edit found: Findings) {
  (line, start) = (found.entries[0].line, found.entries[0].period.start)
  interval = [Interval.year, :quarter].first_where(
    it => found.entries.all(entry => (entry.period.start - start) % it.months == 0)
  ) else return
  if start % interval.months != 0 and (start + 1) % interval.months != 0 {
    return found.refuse(
      line,
      "These dates are a {interval.noun} apart, but not at the start or end of one. Write each period as in 2019, 2019 Q1 or Feb 2019.",
    )
  }

  for edit entry in found.entries {
    entry.period = Period.containing(entry.period.start, interval)
  }
}
