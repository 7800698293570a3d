// The figures of one fragment, as they were published.
import ./period { Interval, Month, Period }

pub const level_places = 6
pub const level_unit = 1_000_000

// An index figure in millionths. The limit lets four centuries of months add up in an Int.
pub type Level = Int where 1 <= it <= 1_000_000_000 * level_unit

// How far apart two figures are, as a fraction of the smaller.
pub fn difference(a: Level, b: Level) -> F64 { F64(max(a, b)) / F64(min(a, b)) - 1.0 }

// There's one slot for each period from `first` to `last`, which is empty if it has no figure.
pub data Figures { first: Period, last: Period, levels: List<Level?> }
  where first.interval == last.interval

fn have_one_interval(periods: [Period]) -> Bool {
  periods.all(it => it.interval == periods[0].interval)
}

pub fn Figures.of(levels: Map<Period, Level>) -> Figures? {
  require have_one_interval(levels.keys())
  claim (result is none) == levels.is_empty()

  // Each figure stands for all the months of its own period, and for no others.
  claim if result is some(figures) {
    every month: Month {
      figures.level_at(month) == levels.get(Period.containing(month, figures.interval()))
    }
  }

  periods = levels.keys()
  first = try periods.min_by(it => it.start)
  last = try periods.max_by(it => it.start)
  slots = period.covering(first.start, last.start, first.interval)
  Figures { first, last, levels: slots.map(it => levels.get(it)) }
}

pub fn Figures.interval(self) -> Interval { @first.interval }

// The figure of the period that a month falls in.
pub fn Figures.level_at(self, month: Int) -> Level? {
  if month < @first.start or month >= @last.end() { return none }
  try @levels.get((month - @first.start) / @first.interval.months)
}

pub fn Figures.periods(self) -> List<Period> {
  period.covering(@first.start, @last.start, @interval())
}

pub fn Figures.span_label(self) -> Text { period.span_label(@first, @last) }

pub fn Figures.count(self) -> Int { @levels.count(level => level is not none) }

pub fn Figures.missing(self) -> List<Period> {
  @periods().filter(it => @level_at(it.start) is none)
}

// It's none if the two have no period in common.
pub fn Figures.largest_difference(self, other: Figures) -> F64? {
  @periods()
    .filter_map(it => difference(try @level_at(it.start), try other.level_at(it.start)))
    .max()
}

// Editions are put on one scale without a join, so they need a period in common to show for it.
pub fn Figures.could_revise(self, original: Figures) -> Bool {
  @interval() == original.interval() and @largest_difference(original) is not none
}

// The year whose figures average 100, give or take their rounding. That's likely to be the base.
pub fn Figures.likely_base_year(self) -> Int? {
  for year in period.covering(@first.start, @last.start, :year) {
    levels = year.months().filter_map(month => @level_at(month))
    distance = (levels.sum(level => Int(level)) - 12 * 100 * level_unit).abs()
    if levels.size == 12 and distance <= 12 * level_unit / 20 { return year.year() }
  }

  none
}
