import random
import ./paste/helpers { lines, listed, periods_in, problem_lines }

test "figures are put in order, and a period with none stays empty" {
  expect listed("2019-04 104\r\n2019-01 101.5\r\n2019-02 ..\r\n")
    == ["Jan 2019: 1015", "Feb 2019: 0", "Mar 2019: 0", "Apr 2019: 1040"]
}

test "titles and footnotes are skipped, and counted" {
  text = "Table 3\n2015 = 100\nPeriod,Index\n\n2019 Q1,101.5,p\nSource: Bulletin 12, March 2020"
  expect listed(text) == ["2019 Q1: 1015"]
  expect read_paste(text).skipped_lines == [1, 2, 3, 6]
}

test "a line of figures is never skipped as a title" {
  for line in ["Mar-19 103", "219-03,103", "Mar 103", "Mrz 2019 103", "\t103", "2019 Q5 103"] {
    expect problem_lines("{line}\n2019-04 104") == [1]
  }
}

test "each mistake is reported on its own line" {
  text = "2019-01 100\n2019-01 101\n2019 Q2 102\n2019-07 x\n2019-08 0\n2019-09 1,234\n2019-10 1 2"
  expect problem_lines(text) == [2, 3, 4, 5, 6, 7]
}

test "text with no figures has none" {
  text = each("", " \n", "Index", "2019 Q1 ..", ",,\n")
  expect read_paste(text).figures is none
}

test "dates are months, unless they're a quarter or a year apart" {
  expect listed("2019-01-01,1\n2019-02-01,2") == ["Jan 2019: 10", "Feb 2019: 20"]
  expect listed("2019-03-31,1\n2019-06-30,2") == ["2019 Q1: 10", "2019 Q2: 20"]
  expect listed("2019-01-01,1\n2020-01-01,2") == ["2019: 10", "2020: 20"]
  expect listed("2019-01,1\n2019-04,2").size == 4
}

test "the base year is the one that averages 100" {
  figures = read_paste("2018 Q4 100\n2019 Q1 99\n2019 Q2 99.9\n2019 Q3 100.2\n2019 Q4 101").figures
  expect figures?.likely_base_year() == 2019
  expect read_paste("2018 99\n2019 101").figures?.likely_base_year() is none
}

test "no text makes the reader panic" (text: Text) { _ = read_paste(text) }

test "financial years aren't read as months" {
  expect problem_lines("2005/06 100\n2006/07 104\n2007/08 109") == [1]
  expect problem_lines("Index\n2009-10 100\n2010-11 104") == [2]
  expect listed("2010-11 1\n2010-12 2") == ["Nov 2010: 10", "Dec 2010: 20"]
}

test "dates a year or a quarter apart aren't read as anything finer" {
  expect problem_lines("2018-07-01 100\n2019-07-01 104") == [1]
  expect problem_lines("2018-02-15 100\n2018-05-15 104") == [1]
  expect listed("March 2020\n2018-01-01 1\n2018-04-01 2") == ["2018 Q1: 10", "2018 Q2: 20"]
}

type Layout = dated | financial_years | rows_of_years

// Writes out a known run of figures, in which the first is 1, the next is 2, and so on.
fn written(periods: [Period], layout: Layout, offset: Int) -> Text {
  lines = List.filled_by(periods.size, at => match layout {
    :dated => "{Period.containing(periods[at].start + offset, :month).code()}-15 {at + 1}"
    :financial_years =>
      "{periods[at].year()}/{((periods[at].year() + 1) % 100).zero_pad(2)} {at + 1}"
    :rows_of_years if periods[at].start % 12 == periods[0].start % 12 =>
      "\n{periods[at].year()} {at + 1}"
    :rows_of_years => " {at + 1}"
  })

  if layout != :rows_of_years { return lines.join("\n") }
  headings =
    periods[..12 / periods[0].interval.months].map(it => it.label().replace("{it.year()}", ""))
  "Year {headings.join(" ")}{lines.join("")}"
}

test "however a report lays out its periods, each figure is read for its own, or none is" (
  seed: u32,
  layout: Layout,
) {
  var rng = random.new(seed)
  interval = match layout {
    :dated => Interval.all[rng.below(3)]
    :financial_years => :year
    :rows_of_years => Interval.all[rng.below(2)]
  }

  first = Period.containing(1995 * 12 + rng.below(240), interval).start
  periods = period.covering(first, first + 24 + rng.below(36), interval)
  offset = rng.below(interval.months)
  title = ["", "Prices", "March 2020", "2020", "2020-06-15"][rng.below(5)]
  figures = read_paste("{title}\n{written(periods, layout, offset)}").figures

  // Only what's plain has to be read.
  is_plain = match layout {
    :dated => offset == 0 or offset == interval.months - 1
    :financial_years => false
    :rows_of_years => first % 12 == 0
  }

  expect figures is not none or not is_plain
  if figures is some(found) {
    expect found.periods() == periods
    expect found.levels == List.filled_by(periods.size, at => Level.of((at + 1) * 1_000_000))
  }
}

test "a figure with a note after it isn't skipped as a title" {
  expect problem_lines("2005 100.0 (2005 = 100)\n2006 104") == [1]
  expect problem_lines("2005 100.0\n2006 104 (revised; see note)") == [2]
  expect read_paste("March 2020, 2015 = 100\n2019 104").skipped_lines == [1]
}

test "whatever follows a period and its figure, the line is read or refused" {
  (separator, mark) = (each(" ", "\t", ",", ";"), Char(u8(each(32..127))))
  line = "{each("2019", "2019 Q1", "Mar 2019")}{separator}101.5{each(" ", separator)}(a{mark} b)"
  paste = read_paste(line)
  expect paste.figures?.count() == 1 or not paste.problems.is_empty()
}

test "a change of base between figures is refused at its line" {
  text = lines("2010 = 100 / 2017 120 / 2018 125 / 2019 = 100 / 2019 100 / 2020 103")
  expect problem_lines(text) == [4]
  expect read_paste(text).problems[0].message.contains("Paste each base separately.")
  expect problem_lines(lines("2017 120 / 2018 125 / Index, 2019=100 / 2019 100")) == [3]
}

test "a repeated base is skipped, and so is one below the last figure" {
  text = lines(
    "Index, 2015 = 100 / 2017 104 / Index, 2015 = 100 / 2018 106 / Earlier reports had 2010 = 100"
  )
  expect listed(text) == ["2017: 1040", "2018: 1060"]
  expect read_paste(text).skipped_lines == [1, 3, 5]
}

const bases: List<Text> = [
  "2019 = 100", "Index, 2019=100", "Prices (2015=100)", "Dec 2019 = 100.0", "1982-84=100",
  "Base: 2019 Q1 = 100", "# 2010 = 100", "2010\t=\t100", "Index = 100 in 2005", "100 = 2005",
  "2019 = 1000", `"Index, 2010 = 100",,`, "2019 average =100",
]

const other_notes: List<Text> = [
  "p = provisional",
  "r = revised, at 100 outlets in 2019",
  "n = 100",
  "Outlets in 2019 = 10000",
  "2019: r = revised",
  "Source: 2019 survey",
]

test "figures on either side of a stated base are read together just if it heads them all" (
  seed: u32,
) {
  var rng = random.new(seed)
  is_table = rng.chance(0.5)
  headings: List<Text> = if is_table { ["Year Q1 Q2 Q3 Q4", "2012=100 Q1 Q2 Q3 Q4"] } else { [] }
  stated =
    List.filled_by(2, _ => { bases[rng.below(bases.size)] }) + headings.filter(it => it.has('='))
  var text = headings.first_items(1).list(), figures = List<Int>()
  for year in 2000..2002 + rng.below(8) {
    kind = rng.below(6)
    if kind < 3 { figures.push(text.size) }
    text.push(match kind {
      0..=2 => "{year}{" 104".repeat(if is_table { 4 } else { 1 })}"
      3 => "{year}{" ..".repeat(if is_table { 4 } else { 1 })}"
      4 => other_notes[rng.below(other_notes.size)]
      else => stated[rng.below(stated.size)]
    })

    if rng.chance(0.2) { text.push(stated[rng.below(stated.size)]) }
  }

  (first, last) = (figures.first() else return, figures.last() else return)
  expected = List
    .filled_by(text.size, at => at)
    .filter(at => first < at < last and stated.has(text[at]) and not text[..first].has(text[at]))
  paste = read_paste(text.join("\n"))
  expect paste.problems.map(it => it.line - 1) == expected
  expect (paste.figures is none) == not expected.is_empty()
}

test "a date with an empty cell shows how far apart the dates are, and a title doesn't" {
  expect periods_in("2018-01-01,100 / 2018-02-01, / 2018-03-01, / 2018-04-01,103")
    == ["Jan 2018", "Apr 2018"]
  expect periods_in("2018-01-01,100 / 2018-04-01, / 2018-07-01,103") == ["2018 Q1", "2018 Q3"]
  expect periods_in("2020-06-15 / 2018-01-01,100 / 2018-04-01,103") == ["2018 Q1", "2018 Q2"]
}

test "whichever of its dates have no figure, a run keeps its interval" (
  seed: u32,
  interval: Interval,
) {
  var rng = random.new(seed), text = "2020-06-15", given = Map<Period, Level>()
  (separator, blank) = (["\t", ",", ";"][rng.below(3)], ["", " ", `""`, ".."][rng.below(4)])
  (first, every_nth) = (2000 * 12 + rng.below(24), [1, 3, 4, 12][rng.below(4)])
  for at, it in period.covering(first, first + 12 + rng.below(36), interval) {
    has_figure = at % every_nth == 0 and rng.chance(0.8)
    if has_figure { given[it] = (at + 1) * 1_000_000 }
    date = "{Period.containing(it.start, :month).code()}-01"
    text += "\n{date}{separator}{if has_figure { "{at + 1}" } else { blank }}"
  }

  expect read_paste(text).figures == Figures.of(given)
}

test "a date with no figure doesn't make financial years pass for months" {
  expect problem_lines(lines("2020-06-15,{each("", "..")} / 2009/10,100 / 2010/11,104")) == [2]
}
