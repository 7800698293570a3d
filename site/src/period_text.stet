// Reads a period in the ways that reports and statistics offices spell one.
import time
import ./period { Interval, Period, month_names }

// A month or a quarter of no year in particular, such as "Mar" or "Q2".
pub data Season { interval: Interval, number: Int }

pub fn Season.of_year(self, year: Int) -> Period? { Period.in_year(year, @interval, @number) }

pub fn read_period(text: Str) -> Period? {
  spelling = text.trim().lower_ascii()
  if read_year(spelling) is some(year) { return Period.in_year(year, :year, 1) }
  if time.Date.parse(spelling) is some(date) {
    return Period.in_year(Int(date.year), :month, Int(date.month))
  }

  if spelling.size < 5 { return none }
  cut = spelling.size - 4
  with_year(spelling.slice(0, 4), spelling.slice(4, spelling.size))
    else with_year(spelling.slice(cut, spelling.size), spelling.slice(0, cut))
}

// What's read as a month may have been meant as something else. A date may stand for its quarter or
// its year, and "2010-11" may be the financial year that ends in 2011.
pub type Spelling = plain | date | like_financial_year

pub fn spelling_of(text: Str) -> Spelling {
  if time.Date.parse(text.trim()) is not none { return :date }
  dashed = text.trim().replace("/", "-")
  (start, some(end)) = dashed.cut('-') else return :plain
  year = read_year(start) else return :plain
  if read_digits(end, 2) == (year + 1) % 100 { :like_financial_year } else { :plain }
}

pub fn read_season(text: Str) -> Season? {
  word = text.trim().lower_ascii()
  if (word.strip_prefix("q") else word.strip_suffix("q")) is some(digit) {
    return Season { interval: :quarter, number: try read_digits(digit, 1) }
  }

  if word.strip_prefix("m") is some(digits) and read_digits(digits, 2) is some(number) {
    return Season { interval: :month, number }
  }

  name = word.strip_suffix(".") else word
  if name.size < 3 { return none }
  position = try month_names.find_where(month => month.lower_ascii().starts_with(name))
  Season { interval: :month, number: position + 1 }
}

fn with_year(year: Str?, rest: Str?) -> Period? {
  number = try read_year(try year)
  season = try rest
  bare = season.replace("-", "").replace("/", "")

  // A month that's only a number needs its dash or slash, since "2019 12" is a year and a figure.
  if bare.size == season.size - 1 and read_digits(bare, 2) is some(month) {
    return Period.in_year(number, :month, month)
  }

  (try read_season(bare)).of_year(number)
}

fn read_year(text: Str) -> Int? {
  if text.size == 4 { read_digits(text, 4) } else { none }
}

fn read_digits(text: Str, most: Int) -> Int? {
  if text.size <= most { text.parse_digits(10) } else { none }
}
