import random

fn listed(text: Str) -> List<Text> {
  figures = read_paste(text).figures else return []
  figures.periods().map(it => "{it.label()}: {(figures.level_at(it.start) else 0) / 100_000}")
}

fn problem_lines(text: Str) -> List<Size> {
  paste = read_paste(text)
  expect paste.figures is none
  paste.problems.map(problem => problem.line)
}

test "figures are put in order, and a period with none stays empty" {
  expect listed("2019-04 104\r\n2019-01 101.5\r\n2019-02 ..\r\n")
    == ["Jan 2019: 1015", "Feb 2019: 0", "Mar 2019: 0", "Apr 2019: 1040"]
}

test "titles and footnotes are skipped, and counted" {
  text = "Table 3\n2015 = 100\nPeriod,Index\n\n2019 Q1,101.5,p\nSource: Bulletin 12, March 2020"
  expect listed(text) == ["2019 Q1: 1015"]
  expect read_paste(text).skipped_lines == [1, 2, 3, 6]
}

test "a line of figures is never skipped as a title" {
  for line in ["Mar-19 103", "219-03,103", "Mar 103", "Mrz 2019 103", "\t103", "2019 Q5 103"] {
    expect problem_lines("{line}\n2019-04 104") == [1]
  }
}

test "each mistake is reported on its own line" {
  text = "2019-01 100\n2019-01 101\n2019 Q2 102\n2019-07 x\n2019-08 0\n2019-09 1,234\n2019-10 1 2"
  expect problem_lines(text) == [2, 3, 4, 5, 6, 7]
}

test "text with no figures has none" {
  text = each("", " \n", "Index", "2019 Q1 ..", ",,\n")
  expect read_paste(text).figures is none
}

test "dates are months, unless they're a quarter or a year apart" {
  expect listed("2019-01-01,1\n2019-02-01,2") == ["Jan 2019: 10", "Feb 2019: 20"]
  expect listed("2019-03-31,1\n2019-06-30,2") == ["2019 Q1: 10", "2019 Q2: 20"]
  expect listed("2019-01-01,1\n2020-01-01,2") == ["2019: 10", "2020: 20"]
  expect listed("2019-01,1\n2019-04,2").size == 4
}

test "a table may have a row for each year, and its yearly average is left out" {
  expect listed("Year Q1 Q2 Q3 Q4 Average\n2018 - - 3 4 3.5\n2019 5 - - - 5")
    == ["2018 Q3: 30", "2018 Q4: 40", "2019 Q1: 50"]
  expect listed("\tQ1\tQ2\tQ3\tQ4\n2018\t\t\t3\t4") == ["2018 Q3: 30", "2018 Q4: 40"]
  expect listed("Q1 Q2 Q3 Q4\n2018 1 2 3 4\n2019 5").size == 5
  expect listed("Year,Q1,Q2,Q3,Q4\n2018,,2,3,4").size == 3
}

test "a table's short last row is read from the left" {
  expect listed("Q1 Q2 Q3 Q4\n2018 1 2 3 4\n2019 5 7")[4..] == ["2019 Q1: 50", "2019 Q2: 70"]
}

test "a row that doesn't line up with its table is refused" {
  expect problem_lines("Q1 Q2 Q3 Q4\n2018 3 4\n2019 1 2 3 4 5") == [2, 3]

  // A blank in the middle of a year is lost when a table is copied from a PDF.
  expect problem_lines("Q1 Q2 Q3 Q4\n2018 1 2 3 4\n2019 5 7 8\n2020 1 2 3 4") == [3]

  // Its last figure might be the average so far, and not the third quarter.
  expect problem_lines("Q1 Q2 Q3 Q4 Average\n2018 1 2 3 4 2.5\n2019 5 6 5.5") == [3]
}

test "the base year is the one that averages 100" {
  figures = read_paste("2018 Q4 100\n2019 Q1 99\n2019 Q2 99.9\n2019 Q3 100.2\n2019 Q4 101").figures
  expect figures?.likely_base_year() == 2019
  expect read_paste("2018 99\n2019 101").figures?.likely_base_year() is none
}

test "no text makes the reader panic" (text: Text) { _ = read_paste(text) }

test "financial years aren't read as months" {
  expect problem_lines("2005/06 100\n2006/07 104\n2007/08 109") == [1]
  expect problem_lines("Index\n2009-10 100\n2010-11 104") == [2]
  expect listed("2010-11 1\n2010-12 2") == ["Nov 2010: 10", "Dec 2010: 20"]
}

test "a table whose rows run over the new year is refused" {
  expect problem_lines("Year Q3 Q4 Q1 Q2\n2018 100 101 102 103") == [1]
  expect problem_lines("Year Sep Dec Mar Jun\n2018 100 101 102 103") == [1]
  expect problem_lines("Year Q4 Q1\n2018 100 101") == [1]
  expect listed("Year Q4 Q3 Q2 Q1\n2018 4 3 2 1")[0] == "2018 Q1: 10"
}

test "dates a year or a quarter apart aren't read as anything finer" {
  expect problem_lines("2018-07-01 100\n2019-07-01 104") == [1]
  expect problem_lines("2018-02-15 100\n2018-05-15 104") == [1]
  expect listed("March 2020\n2018-01-01 1\n2018-04-01 2") == ["2018 Q1: 10", "2018 Q2: 20"]
}

type Layout = dated | financial_years | rows_of_years

// Writes out a known run of figures, in which the first is 1, the next is 2, and so on.
fn written(periods: [Period], layout: Layout, offset: Int) -> Text {
  lines = List.filled_by(periods.size, at => match layout {
    :dated => "{Period.containing(periods[at].start + offset, :month).code()}-15 {at + 1}"
    :financial_years =>
      "{periods[at].year()}/{((periods[at].year() + 1) % 100).zero_pad(2)} {at + 1}"
    :rows_of_years if periods[at].start % 12 == periods[0].start % 12 =>
      "\n{periods[at].year()} {at + 1}"
    :rows_of_years => " {at + 1}"
  })

  if layout != :rows_of_years { return lines.join("\n") }
  headings =
    periods[..12 / periods[0].interval.months].map(it => it.label().replace("{it.year()}", ""))
  "Year {headings.join(" ")}{lines.join("")}"
}

test "however a report lays out its periods, each figure is read for its own, or none is" (
  seed: u32,
  layout: Layout,
) {
  var rng = random.new(seed)
  interval = match layout {
    :dated => Interval.all[rng.below(3)]
    :financial_years => :year
    :rows_of_years => Interval.all[rng.below(2)]
  }

  first = Period.containing(1995 * 12 + rng.below(240), interval).start
  periods = period.covering(first, first + 24 + rng.below(36), interval)
  offset = rng.below(interval.months)
  title = ["", "Prices", "March 2020", "2020", "2020-06-15"][rng.below(5)]
  figures = read_paste("{title}\n{written(periods, layout, offset)}").figures

  // Only what's plain has to be read.
  is_plain = match layout {
    :dated => offset == 0 or offset == interval.months - 1
    :financial_years => false
    :rows_of_years => first % 12 == 0
  }

  expect figures is not none or not is_plain
  if figures is some(found) {
    expect found.periods() == periods
    expect found.levels == List.filled_by(periods.size, at => Level.of((at + 1) * 1_000_000))
  }
}

test "a figure with a note after it isn't skipped as a title" {
  expect problem_lines("2005 100.0 (2005 = 100)\n2006 104") == [1]
  expect problem_lines("2005 100.0\n2006 104 (revised; see note)") == [2]
  expect read_paste("March 2020, 2015 = 100\n2019 104").skipped_lines == [1]
}

test "whatever follows a period and its figure, the line is read or refused" {
  (separator, mark) = (each(" ", "\t", ",", ";"), Char(u8(each(32..127))))
  line = "{each("2019", "2019 Q1", "Mar 2019")}{separator}101.5{each(" ", separator)}(a{mark} b)"
  paste = read_paste(line)
  expect paste.figures?.count() == 1 or not paste.problems.is_empty()
}

test "each column of a table is read, or named as left out, unless the table is refused" {
  var headings: List<Text> = ["Jan", "Feb", "Mar", "Apr", "May", "Jun"]
  headings[each(0..6)] = each("Mär", "Jun*", "Average", "", "12")
  paste = read_paste("Year\t{headings.join("\t")}\n2019\t1\t2\t3\t4\t5\t6")
  expect not paste.problems.is_empty()
    or (paste.figures?.count() else 0) + paste.skipped_columns.size == 6
}

fn lines(text: Str) -> Text { text.replace(" / ", "\n") }

test "a change of base between figures is refused at its line" {
  text = lines("2010 = 100 / 2017 120 / 2018 125 / 2019 = 100 / 2019 100 / 2020 103")
  expect problem_lines(text) == [4]
  expect read_paste(text).problems[0].message.contains("Paste each base separately.")
  expect problem_lines(lines("2017 120 / 2018 125 / Index, 2019=100 / 2019 100")) == [3]
}

test "a repeated base is skipped, and so is one below the last figure" {
  text = lines(
    "Index, 2015 = 100 / 2017 104 / Index, 2015 = 100 / 2018 106 / Earlier reports had 2010 = 100"
  )
  expect listed(text) == ["2017: 1040", "2018: 1060"]
  expect read_paste(text).skipped_lines == [1, 3, 5]
}

const bases: List<Text> = [
  "2019 = 100", "Index, 2019=100", "Prices (2015=100)", "Dec 2019 = 100.0", "1982-84=100",
  "Base: 2019 Q1 = 100", "# 2010 = 100", "2010\t=\t100", "Index = 100 in 2005", "100 = 2005",
  "2019 = 1000", `"Index, 2010 = 100",,`, "2019 average =100",
]

const other_notes: List<Text> = [
  "p = provisional",
  "r = revised, at 100 outlets in 2019",
  "n = 100",
  "Outlets in 2019 = 10000",
  "2019: r = revised",
  "Source: 2019 survey",
]

test "figures on either side of a stated base are read together just if it heads them all" (
  seed: u32,
) {
  var rng = random.new(seed)
  is_table = rng.chance(0.5)
  headings: List<Text> = if is_table { ["Year Q1 Q2 Q3 Q4", "2012=100 Q1 Q2 Q3 Q4"] } else { [] }
  stated =
    List.filled_by(2, _ => { bases[rng.below(bases.size)] }) + headings.filter(it => it.has('='))
  var text = headings.first_items(1).list(), figures = List<Int>()
  for year in 2000..2002 + rng.below(8) {
    kind = rng.below(6)
    if kind < 3 { figures.push(text.size) }
    text.push(match kind {
      0..=2 => "{year}{" 104".repeat(if is_table { 4 } else { 1 })}"
      3 => "{year}{" ..".repeat(if is_table { 4 } else { 1 })}"
      4 => other_notes[rng.below(other_notes.size)]
      else => stated[rng.below(stated.size)]
    })

    if rng.chance(0.2) { text.push(stated[rng.below(stated.size)]) }
  }

  (first, last) = (figures.first() else return, figures.last() else return)
  expected = List
    .filled_by(text.size, at => at)
    .filter(at => first < at < last and stated.has(text[at]) and not text[..first].has(text[at]))
  paste = read_paste(text.join("\n"))
  expect paste.problems.map(it => it.line - 1) == expected
  expect (paste.figures is none) == not expected.is_empty()
}

fn periods_in(text: Str) -> List<Text> {
  listed(lines(text)).filter(it => not it.ends_with(": 0")).map(it => Text(it.cut(':').0))
}

test periods_in {
  "Year Q4 / 2018 100 / 2019 110"                       => ["2018 Q4", "2019 Q4"]
  "Year Dec / 2018 100 / 2019 110"                      => ["Dec 2018", "Dec 2019"]
  "Year,Q1,Q2,Q3 / 2018,100,, / 2019,110,,"             => ["2018 Q1", "2019 Q1"]
  "Q4 / 2018 100"                                       => ["2018 Q4"]
  "Year Q4 Average / 2018 100 98"                       => ["2018 Q4"]
  "Year Q4 Q3 / 2018 100 98"                            => ["2018 Q3", "2018 Q4"]
  "Year Q4 / Index points / 2018 100"                   => ["2018 Q4"]
  "Q3 Q4 / Year / 2018 100 101"                         => ["2018 Q3", "2018 Q4"]
  "2015=100 / Year Q4 / 2018 100 / 2015=100 / 2019 110" => ["2018 Q4", "2019 Q4"]
  "Year,Dec 2015=100 / 2018,100"                        => ["2018"]
  "March bulletin / 2018 100"                           => ["2018"]
  "Year ending March / 2018 100"                        => ["2018"]
  "January to December / 2018 100"                      => ["2018"]
  "Producer prices, March 2020 / 2018 100 / 2019 110"   => ["2018", "2019"]
}

fn below_a_table(text: Str) -> Text { lines("Year Q1 Q2 Q3 Q4 / 2018 100 101 102 103 / {text}") }

test "a short table below another is read by its own headings, or refused" {
  expect listed(below_a_table("Year Q2 Q3 / 2019 104 105"))[4..]
    == ["2019 Q1: 0", "2019 Q2: 1040", "2019 Q3: 1050"]
  expect problem_lines(below_a_table("Year Jan Feb Mar / 2019 104 105 106")) == [4, 4, 4]
  expect problem_lines(below_a_table("Annual average / 2019 105")) == [4]
  expect listed(below_a_table("2019 105"))[4..] == ["2019 Q1: 1050"]
}

// A table as a report would print it. `given` has the period that it gives for each figure.
data Printed { lines: List<Text> = [], given: Map<Period, Level> = Map() }

fn Printed.figure_for(edit self, period: Period) -> Text {
  @given[period] = (@given.size + 1) * 1_000_000
  "{@given.size}"
}

fn Printed.add_table(edit self, edit rng: random.Rng, first_year: Int, usual: Interval) {
  separator = [" ", "\t", ",", ";"][rng.below(4)]
  interval = if rng.chance(0.8) { usual } else { Interval.all[rng.below(3)] }
  share = [0.1, 0.5, 1.0][rng.below(3)]
  in_year = period.covering(first_year * 12, first_year * 12 + 11, interval)
  var columns = in_year.filter(_ => rng.chance(share))
  if columns.is_empty() { columns.push(in_year[rng.below(in_year.size)]) }

  // Its years may have no heading, and it may end with a column that's no period's.
  label = ["Year", "Year", "Period", ""][rng.below(4)]
  has_extra = interval != :year and rng.chance(0.2) and (label != "" or columns.size > 1)
  names = columns.map(it => if interval == :year {
    "Average"
  } else {
    Text(it.label().replace("{first_year}", "").trim())
  })

  @lines.push(([Text(label)] + names + if has_extra { ["Weight"] } else { [] }).join(separator))
  for year in first_year..first_year + 2 {
    var cells: List<Text> = ["{year}"]
    for it in columns {
      cells.push(@figure_for(Period { ..it, start: it.start + 12 * (year - first_year) }))
    }

    if has_extra { cells.push("999") }
    @lines.push(cells.join(separator))
  }
}

test "in tables of any headings, one below another, each figure is read for its own period" (
  seed: u32,
) {
  var rng = random.new(seed), printed = Printed {}
  titles = ["", "", "Prices March 2020", "May be revised", "Q4 bulletin", "Source: survey"]
  usual = Interval.all[rng.below(3)]
  for number in 0..1 + rng.below(3) {
    printed.lines.push(titles[rng.below(titles.size)])
    printed.add_table(edit rng, 2000 + 2 * number, usual)
  }

  // Only tables of different intervals may be refused.
  figures = read_paste(printed.lines.join("\n")).figures
  if Set.of(printed.given.keys().map(it => it.interval)).size == 1 {
    expect figures == Figures.of(printed.given)
  } else {
    expect figures is none
  }
}

test "a row that may be another table's isn't read under the headings above" {
  (table, row) = each(
    ("Year Q1 Q2 Q3 Q4 / 2018 1 2 3 4", "2019 5 6"),
    ("Year Q1 Q2 Q3 Q4 / 2018 1 2 3 4", "2019,5,,,"),
    ("Year Q4 / 2018 1", "2019 5"),
  )
  text = each("Annual average", "Q4 not available", "March 2020", "# Half years", "p = provisional")
  expect periods_in("{table} / {row} / {text}").last()?.starts_with("2019 Q") == true
  expect problem_lines(lines("{table} / {text} / {row}")) == [4]
}

test "a full row carries on its table after a note, but not after headings that can't be read" {
  for note in ["Page 2", "Q3 and Q4 are provisional", "May be revised"] {
    expect listed(below_a_table("{note} / 2019 5 6 7 8")).size == 8
  }

  for headings in [
    "Year North South East West",
    "Calendar year Q4 Q3 Q2 Q1",
    "Year Mean Q1 Q2 Q3",
  ] {
    expect problem_lines(below_a_table("{headings} / 2019 5 6 7 8")) == [4]
  }
}

test "a line with a month or a quarter and a figure isn't taken for headings" {
  for line in ["\tQ2\t101", "2019\tQ2\t101", "2019\tQ2\t", "Q1 Q2 101"] {
    expect problem_lines("2019 Q1 100\n{line}") == [2]
  }
}

test "headings with no row below them are listed as skipped" {
  expect read_paste(lines("Prices / Year Q4 / 2018 100 / Revised May")).skipped_lines == [1, 4]
}

test "a heading that only begins with a month or a quarter isn't read as whole years" {
  for heading in ["Q4 index", "Dec*"] { expect problem_lines("Year\t{heading}\n2018\t100") == [1] }
}

test "a date with an empty cell shows how far apart the dates are, and a title doesn't" {
  expect periods_in("2018-01-01,100 / 2018-02-01, / 2018-03-01, / 2018-04-01,103")
    == ["Jan 2018", "Apr 2018"]
  expect periods_in("2018-01-01,100 / 2018-04-01, / 2018-07-01,103") == ["2018 Q1", "2018 Q3"]
  expect periods_in("2020-06-15 / 2018-01-01,100 / 2018-04-01,103") == ["2018 Q1", "2018 Q2"]
}

test "whichever of its dates have no figure, a run keeps its interval" (
  seed: u32,
  interval: Interval,
) {
  var rng = random.new(seed), text = "2020-06-15", given = Map<Period, Level>()
  (separator, blank) = (["\t", ",", ";"][rng.below(3)], ["", " ", `""`, ".."][rng.below(4)])
  (first, every_nth) = (2000 * 12 + rng.below(24), [1, 3, 4, 12][rng.below(4)])
  for at, it in period.covering(first, first + 12 + rng.below(36), interval) {
    has_figure = at % every_nth == 0 and rng.chance(0.8)
    if has_figure { given[it] = (at + 1) * 1_000_000 }
    date = "{Period.containing(it.start, :month).code()}-01"
    text += "\n{date}{separator}{if has_figure { "{at + 1}" } else { blank }}"
  }

  expect read_paste(text).figures == Figures.of(given)
}

test "a date with no figure doesn't make financial years pass for months" {
  expect problem_lines(lines("2020-06-15,{each("", "..")} / 2009/10,100 / 2010/11,104")) == [2]
}
