import random
import ../figures { Figures, Level }
import ../paste { read_paste }
import ./helpers { lines, listed, periods_in, problem_lines }

test "dates are months, unless they're a quarter or a year apart" {
  expect listed("2019-01-01,1\n2019-02-01,2") == ["Jan 2019: 10", "Feb 2019: 20"]
  expect listed("2019-03-31,1\n2019-06-30,2") == ["2019 Q1: 10", "2019 Q2: 20"]
  expect listed("2019-01-01,1\n2020-01-01,2") == ["2019: 10", "2020: 20"]
  expect listed("2019-01,1\n2019-04,2").size == 4
}

test "dates a year or a quarter apart aren't read as anything finer" {
  expect problem_lines("2018-07-01 100\n2019-07-01 104") == [1]
  expect problem_lines("2018-02-15 100\n2018-05-15 104") == [1]
  expect listed("March 2020\n2018-01-01 1\n2018-04-01 2") == ["2018 Q1: 10", "2018 Q2: 20"]
}

test "a date with an empty cell shows how far apart the dates are, and a title doesn't" {
  expect periods_in("2018-01-01,100 / 2018-02-01, / 2018-03-01, / 2018-04-01,103")
    == ["Jan 2018", "Apr 2018"]
  expect periods_in("2018-01-01,100 / 2018-04-01, / 2018-07-01,103") == ["2018 Q1", "2018 Q3"]
  expect periods_in("2020-06-15 / 2018-01-01,100 / 2018-04-01,103") == ["2018 Q1", "2018 Q2"]
}

test "whichever of its dates have no figure, a run keeps its interval" (
  seed: u32,
  interval: Interval,
) {
  var rng = random.new(seed), text = "2020-06-15", given = Map<Period, Level>()
  (separator, blank) = (["\t", ",", ";"][rng.below(3)], ["", " ", `""`, ".."][rng.below(4)])
  (first, every_nth) = (2000 * 12 + rng.below(24), [1, 3, 4, 12][rng.below(4)])
  for at, it in period.covering(first, first + 12 + rng.below(36), interval) {
    has_figure = at % every_nth == 0 and rng.chance(0.8)
    if has_figure { given[it] = (at + 1) * 1_000_000 }
    date = "{Period.containing(it.start, :month).code()}-01"
    text += "\n{date}{separator}{if has_figure { "{at + 1}" } else { blank }}"
  }

  expect read_paste(text).figures == Figures.of(given)
}

test "financial years aren't read as months" {
  expect problem_lines("2005/06 100\n2006/07 104\n2007/08 109") == [1]
  expect problem_lines("Index\n2009-10 100\n2010-11 104") == [2]
  expect listed("2010-11 1\n2010-12 2") == ["Nov 2010: 10", "Dec 2010: 20"]
}

test "a date with no figure doesn't make financial years pass for months" {
  expect problem_lines(lines("2020-06-15,{each("", "..")} / 2009/10,100 / 2010/11,104")) == [2]
}
