// The calendar: months, quarters and years, and how they fit inside one another.
import json { Json }

pub const first_year = 1800
pub const last_year = 2199

pub const month_names: List<Text> = [
  "January", "February", "March", "April", "May", "June",
  "July", "August", "September", "October", "November", "December",
]

// How often an index is reported, from the finest to the coarsest.
pub table Interval | months: Int | noun: Str | adjective: Str {
  month            | 1           | "month"   | "monthly"
  quarter          | 3           | "quarter" | "quarterly"
  year             | 12          | "year"    | "yearly"
}

pub fn Interval.coarser(self, other: Interval) -> Interval {
  claim result.months == max(@months, other.months)

  if other.months > @months { other } else { self }
}

// Months are counted from January of the year 0, so that every interval shares one timeline.
pub type Month = Int where first_year * 12 <= it < (last_year + 1) * 12

pub data Period { interval: Interval, start: Month } where start % interval.months == 0
pub Period is Json

pub fn Period.containing(month: Month, interval: Interval) -> Period {
  claim result.interval == interval and result.start <= month < result.end()

  Period { interval, start: month - month % interval.months }
}

pub spec fn is_same_period(a: Int, b: Int, interval: Interval) -> Bool {
  match interval {
    :month => a == b
    :quarter => a / 3 == b / 3
    :year => a / 12 == b / 12
  }
}

// `number` counts from 1 within the year, as in the third month or the second quarter.
pub fn Period.in_year(year: Int, interval: Interval, number: Int) -> Period? {
  if not (first_year <= year <= last_year and 1 <= number <= 12 / interval.months) { return none }
  Period.containing(year * 12 + (number - 1) * interval.months, interval)
}

// The first month that comes after the period.
pub fn Period.end(self) -> Int { @start + @interval.months }

pub fn Period.last_month(self) -> Month { @end() - 1 }

pub fn Period.months(self) -> List<Int> {
  claim result == range_list(@start, @end())

  List.filled_by(@interval.months, offset => @start + offset)
}

// The periods that the months from `first` to `last` fall in.
pub fn covering(first: Month, last: Month, interval: Interval) -> List<Period> {
  claim every it in result { it.interval == interval }
  claim every j in 0..result.size {
    every i in 0..j { result[i].end() <= result[j].start }
  }

  claim every month in first..=last {
    any it in result { it.start <= month < it.end() }
  }

  claim every at, it in result {
    it.start == first - first % interval.months + at * interval.months
  }

  var periods = List<Period>(), start: Int = Period.containing(first, interval).start
  while start <= last {
    periods.push(Period { interval, start })
    start += interval.months
  }

  periods
}

pub fn Period.year(self) -> Int { @start / 12 }

pub fn Period.label(self) -> Text {
  match @interval {
    :month => "{month_names[@start % 12].first_bytes(3)} {@year()}"
    :quarter => "{@year()} Q{@start % 12 / 3 + 1}"
    :year => "{@year()}"
  }
}

// A spelling for files, which sorts in the order of time.
pub fn Period.code(self) -> Text {
  match @interval {
    :month => "{@year()}-{(@start % 12 + 1).zero_pad(2)}"
    :quarter => "{@year()}-Q{@start % 12 / 3 + 1}"
    :year => "{@year()}"
  }
}

pub fn span_label(first: Period, last: Period) -> Text {
  if first == last { first.label() } else { "{first.label()} to {last.label()}" }
}

// The first and the last of each unbroken run among these periods, which are in order.
pub fn runs(periods: [Period]) -> List<(Period, Period)> {
  var found = List<(Period, Period)>()
  for it in periods {
    if found.last()?.1.end() == it.start {
      found[found.size - 1].1 = it
    } else {
      found.push((it, it))
    }
  }

  found
}
