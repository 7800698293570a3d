// The change on a year earlier, in the table and in the CSV.
import csv
import test_tabs { BrowserTab, css, open_tab, role, wait }
import ./helpers {
  add_fragment, choose_periods, column, downloaded, headline_of, link_by_same_base, months_of,
  open_empty_study, open_two_reports,
}

with test_tabs

fn open_report(figures: Str) -> BrowserTab {
  tab = open_empty_study()
  add_fragment(tab, "A", figures)
  tab
}

// A column of the table, in the rows that are drawn.
fn shown(tab: BrowserTab, heading: Str = "On a year earlier") -> List<Text> {
  tab.click(role(:tab, "The series"))
  at = tab.texts(css(".series-table th")).find(heading) else panic("no column is headed {heading}")
  column(tab, ".series-table", at + 1)
}

fn shown_for(tab: BrowserTab, words: Str) -> List<Text> {
  tab.click(role(:tab, "The series"))
  tab.type("Search periods, sources and notes", words)
  wait(1s)
  shown(tab)
}

fn csv_heading(tab: BrowserTab) -> Text {
  tab.click("Download CSV")
  file = tab.downloads().last() else panic("nothing was downloaded")
  csv.rows(file.text(), ',')[0].join(",")
}

fn repeated(count: Size, cell: Str) -> List<Text> { List.filled(count, Text(cell)) }

const two_years: Str =
  "2019Q1 100, 2019Q2 102, 2019Q3 104, 2019Q4 106, 2020Q1 110, 2020Q2 102, 2020Q3 98.8, 2020Q4 107"

test "each quarter is compared with the same one a year earlier, whatever stretch is measured" {
  tab = open_report(two_years)
  if each(false, true) {
    tab.type("Measure from", "2020 Q3")
    tab.type("Measure to", "2020 Q4")
    expect headline_of(tab) == "Prices rose 8.3% from 2020 Q3 to 2020 Q4"
  }

  expect shown(tab) == ["", "", "", "", "+10.0%", "0.0%", "−5.0%", "+0.9%"]
  expect tab.texts(css(".series-table th"))
    == ["Period", "Index", "On a year earlier", "Sources", "Notes"]
  expect csv_heading(tab) == "period,index,piece,base,coverage,sources,seams,change_on_year"
  expect downloaded(tab, ["change_on_year"])
    == ["", "", "", "", "10.000000", "0.000000", "-5.000000", "0.943396"]
}

test "a year that follows a missing one has no change" {
  tab = open_report("2008 100, 2009 110, 2011 121, 2012 133.1")
  expect shown(tab) == ["", "+10.0%", "", "+10.0%"]
}

test "the changes follow how fragments are joined, and not the base" {
  tab = open_two_reports()
  expect shown(tab) == ["", "−25.9%", "+80.0%", "+44.4%", "+3.8%", "0.0%"]
  tab.type("100 is", "Average of 2011")
  expect shown(tab, "Index")[3] == "100.00"
  expect shown(tab) == ["", "−25.9%", "+80.0%", "+44.4%", "+3.8%", "0.0%"]
  tab.click(role(:tab, "Seams"))
  choose_periods(tab, "#seam-1", ["2009", "2011"])
  expect shown(tab) == ["", "−16.7%", "+80.0%", "+44.4%", "+3.8%", "0.0%"]
}

test "there's no change from or to an incomplete period, at any interval" {
  set_time_limit(120s)
  months = months_of(2019, 2, 12, 100) + months_of(2020, 1, 12, 110) + months_of(2021, 1, 5, 121)
  tab = open_report(months.join(", "))
  expect shown(tab) == repeated(5, "") + repeated(4, "+10.0%") + [""]
  tab.click("Yearly")
  expect shown(tab) == ["", "", ""]
  tab.click("Monthly")
  expect shown_for(tab, "2019") == repeated(11, "")
  expect shown_for(tab, "2020") == [""] + repeated(11, "+10.0%")
  expect shown_for(tab, "2021") == repeated(5, "+10.0%")
}

test "with inflation on, the table has the real change, and the CSV has both" {
  tab = open_report("2019 100, 2020 110, 2021 121, 2022 133.1")
  tab.click("Paste an inflation index")
  tab.type("Figures", "2019 100\n2020 105\n2021 119")
  tab.click("Adjust by this index")
  expect shown(tab, "On a year earlier, after inflation") == ["", "+4.8%", "−2.9%", ""]
  expect tab.texts(css(".series-table th"))[..4]
    == ["Period", "Index", "After inflation", "On a year earlier, after inflation"]
  expect downloaded(tab, ["change_on_year", "change_on_year_after_inflation"])
    == ["|", "10.000000|4.761905", "10.000000|-2.941176", "10.000000|"]
  tab.click("Adjust for inflation")
  expect shown(tab) == ["", "+10.0%", "+10.0%", "+10.0%"]
  expect csv_heading(tab).ends_with(",seams,change_on_year")
}

test "the example has its changes, and none from or to its incomplete quarters" {
  tab = open_tab("/")
  expect shown_for(tab, "2006 Q1") == ["+7.6%"]
  expect shown_for(tab, "2010 Q1 seam") == ["−1.9%"]
  for it in ["2023 Q2", "2024 Q2", "2025 Q1"] { expect shown_for(tab, it) == [""] }
  rows = downloaded(tab, ["period", "change_on_year"])
  expect rows.has("2006-Q1|7.574207") and rows.has("2010-Q1|-1.922698")
}

fn change_in_last_row(tab: BrowserTab) -> Text? {
  tab.scroll_by(css(".series-table"), 0, 100_000)
  wait(1s)
  shown(tab).last()
}

test "sorting finds the example's steepest falls, before rounding, and leaves blanks last" {
  tab = open_tab("/")
  tab.click(role(:tab, "The series"))
  tab.click("On a year earlier")
  expect shown(tab, "Period")[..2] == ["2018 Q2", "2018 Q3"]
  expect shown(tab)[..2] == ["−3.6%", "−3.6%"]
  expect change_in_last_row(tab) == ""
  tab.click("On a year earlier")
  expect shown(tab, "Period")[0] == "2023 Q1" and shown(tab)[0] == "+12.8%"
  expect change_in_last_row(tab) == ""
}

test "changes that show alike are sorted by what they are, either way" {
  tab = open_report("2001 100, 2002 110.04, 2004 100, 2005 110.01, 2006 99, 2007 108.92")
  expect shown(tab) == ["", "+10.0%", "", "+10.0%", "−10.0%", "+10.0%"]
  tab.click("On a year earlier")
  expect shown(tab, "Period") == ["2006", "2005", "2007", "2002", "2001", "2004"]
  tab.click("On a year earlier")
  expect shown(tab, "Period") == ["2002", "2007", "2005", "2006", "2001", "2004"]
}

test "there's no change across a break, until she supplies a link" {
  tab = open_report("2018 100, 2019 150")
  add_fragment(tab, "B", "2020 165, 2021 198")
  expect shown(tab) == ["", "+50.0%", "", "+20.0%"]
  expect downloaded(tab, ["change_on_year"]) == ["", "50.000000", "", "20.000000"]
  tab.click(role(:tab, "Seams"))
  link_by_same_base(tab)
  expect shown(tab) == ["", "+50.0%", "+10.0%", "+20.0%"]
}
