import random
import ../figures { Figures, Level }
import ../paste { read_paste }
import ../period { Interval, Period }
import ./helpers { lines, listed, periods_in, problem_lines }

test "a table may have a row for each year, and its yearly average is left out" {
  expect listed("Year Q1 Q2 Q3 Q4 Average\n2018 - - 3 4 3.5\n2019 5 - - - 5")
    == ["2018 Q3: 30", "2018 Q4: 40", "2019 Q1: 50"]
  expect listed("\tQ1\tQ2\tQ3\tQ4\n2018\t\t\t3\t4") == ["2018 Q3: 30", "2018 Q4: 40"]
  expect listed("Q1 Q2 Q3 Q4\n2018 1 2 3 4\n2019 5").size == 5
  expect listed("Year,Q1,Q2,Q3,Q4\n2018,,2,3,4").size == 3
}

test "each column of a table is read, or named as left out, unless the table is refused" {
  var headings: List<Text> = ["Jan", "Feb", "Mar", "Apr", "May", "Jun"]
  headings[each(0..6)] = each("Mär", "Jun*", "Average", "", "12")
  paste = read_paste("Year\t{headings.join("\t")}\n2019\t1\t2\t3\t4\t5\t6")
  expect not paste.problems.is_empty()
    or (paste.figures?.count() else 0) + paste.skipped_columns.size == 6
}

test periods_in {
  "Year Q4 / 2018 100 / 2019 110"                       => ["2018 Q4", "2019 Q4"]
  "Year Dec / 2018 100 / 2019 110"                      => ["Dec 2018", "Dec 2019"]
  "Year,Q1,Q2,Q3 / 2018,100,, / 2019,110,,"             => ["2018 Q1", "2019 Q1"]
  "Q4 / 2018 100"                                       => ["2018 Q4"]
  "Year Q4 Average / 2018 100 98"                       => ["2018 Q4"]
  "Year Q4 Q3 / 2018 100 98"                            => ["2018 Q3", "2018 Q4"]
  "Year Q4 / Index points / 2018 100"                   => ["2018 Q4"]
  "Q3 Q4 / Year / 2018 100 101"                         => ["2018 Q3", "2018 Q4"]
  "2015=100 / Year Q4 / 2018 100 / 2015=100 / 2019 110" => ["2018 Q4", "2019 Q4"]
  "Year,Dec 2015=100 / 2018,100"                        => ["2018"]
  "March bulletin / 2018 100"                           => ["2018"]
  "Year ending March / 2018 100"                        => ["2018"]
  "January to December / 2018 100"                      => ["2018"]
  "Producer prices, March 2020 / 2018 100 / 2019 110"   => ["2018", "2019"]
}

test "a table whose rows run over the new year is refused" {
  expect problem_lines("Year Q3 Q4 Q1 Q2\n2018 100 101 102 103") == [1]
  expect problem_lines("Year Sep Dec Mar Jun\n2018 100 101 102 103") == [1]
  expect problem_lines("Year Q4 Q1\n2018 100 101") == [1]
  expect listed("Year Q4 Q3 Q2 Q1\n2018 4 3 2 1")[0] == "2018 Q1: 10"
}

test "a heading that only begins with a month or a quarter isn't read as whole years" {
  for heading in ["Q4 index", "Dec*"] { expect problem_lines("Year\t{heading}\n2018\t100") == [1] }
}

test "a line with a month or a quarter and a figure isn't taken for headings" {
  for line in ["\tQ2\t101", "2019\tQ2\t101", "2019\tQ2\t", "Q1 Q2 101"] {
    expect problem_lines("2019 Q1 100\n{line}") == [2]
  }
}

test "headings with no row below them are listed as skipped" {
  expect read_paste(lines("Prices / Year Q4 / 2018 100 / Revised May")).skipped_lines == [1, 4]
}

test "a table's short last row is read from the left" {
  expect listed("Q1 Q2 Q3 Q4\n2018 1 2 3 4\n2019 5 7")[4..] == ["2019 Q1: 50", "2019 Q2: 70"]
}

test "a row that doesn't line up with its table is refused" {
  expect problem_lines("Q1 Q2 Q3 Q4\n2018 3 4\n2019 1 2 3 4 5") == [2, 3]

  // A blank in the middle of a year is lost when a table is copied from a PDF.
  expect problem_lines("Q1 Q2 Q3 Q4\n2018 1 2 3 4\n2019 5 7 8\n2020 1 2 3 4") == [3]

  // Its last figure might be the average so far, and not the third quarter.
  expect problem_lines("Q1 Q2 Q3 Q4 Average\n2018 1 2 3 4 2.5\n2019 5 6 5.5") == [3]
}

fn below_a_table(text: Str) -> Text { lines("Year Q1 Q2 Q3 Q4 / 2018 100 101 102 103 / {text}") }

test "a short table below another is read by its own headings, or refused" {
  expect listed(below_a_table("Year Q2 Q3 / 2019 104 105"))[4..]
    == ["2019 Q1: 0", "2019 Q2: 1040", "2019 Q3: 1050"]
  expect problem_lines(below_a_table("Year Jan Feb Mar / 2019 104 105 106")) == [4, 4, 4]
  expect problem_lines(below_a_table("Annual average / 2019 105")) == [4]
  expect listed(below_a_table("2019 105"))[4..] == ["2019 Q1: 1050"]
}

test "a row that may be another table's isn't read under the headings above" {
  (table, row) = each(
    ("Year Q1 Q2 Q3 Q4 / 2018 1 2 3 4", "2019 5 6"),
    ("Year Q1 Q2 Q3 Q4 / 2018 1 2 3 4", "2019,5,,,"),
    ("Year Q4 / 2018 1", "2019 5"),
  )
  text = each("Annual average", "Q4 not available", "March 2020", "# Half years", "p = provisional")
  expect periods_in("{table} / {row} / {text}").last()?.starts_with("2019 Q") == true
  expect problem_lines(lines("{table} / {text} / {row}")) == [4]
}

test "a full row carries on its table after a note, but not after headings that can't be read" {
  for note in ["Page 2", "Q3 and Q4 are provisional", "May be revised"] {
    expect listed(below_a_table("{note} / 2019 5 6 7 8")).size == 8
  }

  for headings in [
    "Year North South East West",
    "Calendar year Q4 Q3 Q2 Q1",
    "Year Mean Q1 Q2 Q3",
  ] {
    expect problem_lines(below_a_table("{headings} / 2019 5 6 7 8")) == [4]
  }
}

// A table as a report would print it. `given` has the period that it gives for each figure.
data Printed { lines: List<Text> = [], given: Map<Period, Level> = Map() }

fn Printed.figure_for(edit self, period: Period) -> Text {
  @given[period] = (@given.size + 1) * 1_000_000
  "{@given.size}"
}

fn Printed.add_table(edit self, edit rng: random.Rng, first_year: Int, usual: Interval) {
  separator = [" ", "\t", ",", ";"][rng.below(4)]
  interval = if rng.chance(0.8) { usual } else { Interval.all[rng.below(3)] }
  share = [0.1, 0.5, 1.0][rng.below(3)]
  in_year = period.covering(first_year * 12, first_year * 12 + 11, interval)
  var columns = in_year.filter(_ => rng.chance(share))
  if columns.is_empty() { columns.push(in_year[rng.below(in_year.size)]) }

  // Its years may have no heading, and it may end with a column that's no period's.
  label = ["Year", "Year", "Period", ""][rng.below(4)]
  has_extra = interval != :year and rng.chance(0.2) and (label != "" or columns.size > 1)
  names = columns.map(it => if interval == :year {
    "Average"
  } else {
    Text(it.label().replace("{first_year}", "").trim())
  })

  @lines.push(([Text(label)] + names + if has_extra { ["Weight"] } else { [] }).join(separator))
  for year in first_year..first_year + 2 {
    var cells: List<Text> = ["{year}"]
    for it in columns {
      cells.push(@figure_for(Period { ..it, start: it.start + 12 * (year - first_year) }))
    }

    if has_extra { cells.push("999") }
    @lines.push(cells.join(separator))
  }
}

test "in tables of any headings, one below another, each figure is read for its own period" (
  seed: u32,
) {
  var rng = random.new(seed), printed = Printed {}
  titles = ["", "", "Prices March 2020", "May be revised", "Q4 bulletin", "Source: survey"]
  usual = Interval.all[rng.below(3)]
  for number in 0..1 + rng.below(3) {
    printed.lines.push(titles[rng.below(titles.size)])
    printed.add_table(edit rng, 2000 + 2 * number, usual)
  }

  // Only tables of different intervals may be refused.
  figures = read_paste(printed.lines.join("\n")).figures
  if Set.of(printed.given.keys().map(it => it.interval)).size == 1 {
    expect figures == Figures.of(printed.given)
  } else {
    expect figures is none
  }
}
