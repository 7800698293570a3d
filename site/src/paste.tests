// Pastes as a whole. The tests of tables, dates and stated bases are in paste/.
import random
import ./paste/helpers { listed, problem_lines }
import ./period { Interval }

test "figures are put in order, and a period with none stays empty" {
  expect listed("2019-04 104\r\n2019-01 101.5\r\n2019-02 ..\r\n")
    == ["Jan 2019: 1015", "Feb 2019: 0", "Mar 2019: 0", "Apr 2019: 1040"]
}

test "the base year is the one that averages 100" {
  figures = read_paste("2018 Q4 100\n2019 Q1 99\n2019 Q2 99.9\n2019 Q3 100.2\n2019 Q4 101").figures
  expect figures?.likely_base_year() == 2019
  expect read_paste("2018 99\n2019 101").figures?.likely_base_year() is none
}

test "text with no figures has none" {
  text = each("", " \n", "Index", "2019 Q1 ..", ",,\n")
  expect read_paste(text).figures is none
}

test "each mistake is reported on its own line" {
  text = "2019-01 100\n2019-01 101\n2019 Q2 102\n2019-07 x\n2019-08 0\n2019-09 1,234\n2019-10 1 2"
  expect problem_lines(text) == [2, 3, 4, 5, 6, 7]
}

test "titles and footnotes are skipped, and counted" {
  text = "Table 3\n2015 = 100\nPeriod,Index\n\n2019 Q1,101.5,p\nSource: Bulletin 12, March 2020"
  expect listed(text) == ["2019 Q1: 1015"]
  expect read_paste(text).skipped_lines == [1, 2, 3, 6]
}

test "a line of figures is never skipped as a title" {
  for line in ["Mar-19 103", "219-03,103", "Mar 103", "Mrz 2019 103", "\t103", "2019 Q5 103"] {
    expect problem_lines("{line}\n2019-04 104") == [1]
  }
}

test "a figure with a note after it isn't skipped as a title" {
  expect problem_lines("2005 100.0 (2005 = 100)\n2006 104") == [1]
  expect problem_lines("2005 100.0\n2006 104 (revised; see note)") == [2]
  expect read_paste("March 2020, 2015 = 100\n2019 104").skipped_lines == [1]
}

test "whatever follows a period and its figure, the line is read or refused" {
  (separator, mark) = (each(" ", "\t", ",", ";"), Char(u8(each(32..127))))
  line = "{each("2019", "2019 Q1", "Mar 2019")}{separator}101.5{each(" ", separator)}(a{mark} b)"
  paste = read_paste(line)
  expect paste.figures?.count() == 1 or not paste.problems.is_empty()
}

test "no text makes the reader panic" (text: Text) { _ = read_paste(text) }

type Layout = dated | financial_years | rows_of_years

// Writes out a known run of figures, in which the first is 1, the next is 2, and so on.
fn written(periods: [Period], layout: Layout, offset: Int) -> Text {
  lines = List.filled_by(periods.size, at => match layout {
    :dated => "{Period.containing(periods[at].start + offset, :month).code()}-15 {at + 1}"
    :financial_years =>
      "{periods[at].year()}/{((periods[at].year() + 1) % 100).zero_pad(2)} {at + 1}"
    :rows_of_years if periods[at].start % 12 == periods[0].start % 12 =>
      "\n{periods[at].year()} {at + 1}"
    :rows_of_years => " {at + 1}"
  })

  if layout != :rows_of_years { return lines.join("\n") }
  headings =
    periods[..12 / periods[0].interval.months].map(it => it.label().replace("{it.year()}", ""))
  "Year {headings.join(" ")}{lines.join("")}"
}

test "however a report lays out its periods, each figure is read for its own, or none is" (
  seed: u32,
  layout: Layout,
) {
  var rng = random.new(seed)
  interval = match layout {
    :dated => Interval.all[rng.below(3)]
    :financial_years => :year
    :rows_of_years => Interval.all[rng.below(2)]
  }

  first = Period.containing(1995 * 12 + rng.below(240), interval).start
  periods = period.covering(first, first + 24 + rng.below(36), interval)
  offset = rng.below(interval.months)
  title = ["", "Prices", "March 2020", "2020", "2020-06-15"][rng.below(5)]
  figures = read_paste("{title}\n{written(periods, layout, offset)}").figures

  // Only what's plain has to be read.
  is_plain = match layout {
    :dated => offset == 0 or offset == interval.months - 1
    :financial_years => false
    :rows_of_years => first % 12 == 0
  }

  expect figures is not none or not is_plain
  if figures is some(found) {
    expect found.periods() == periods
    expect found.levels == List.filled_by(periods.size, at => Level.of((at + 1) * 1_000_000))
  }
}
