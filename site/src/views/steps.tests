import test_tabs { css, open_tab, role }
import ./helpers { add_fragment, copied_note, headline_of, open_saved, study_of }

with test_tabs

test "each step says what it did to the example" {
  expect open_tab("/").texts(css(".step p")) == [
    "3 fragments are averaged into quarters. 2 quarters are incomplete. Quarterly figures are never split.",
    "24 figures are revised, by up to 1.9%.",
    "3 overlaps are used. The series is in 2 pieces, which nothing connects.",
    "By “Consumer prices”.",
  ]
}

test "the series can be yearly, but quarters can't become months" {
  tab = open_tab("/")
  expect tab.is_disabled("Monthly")
  tab.click("Yearly")
  expect headline_of(tab) == "Prices rose 114.4% from 2005 to 2024"
}

test "the choices of revision and overlap change the trend, and outlast a reload" {
  tab = open_tab("/")
  tab.click("First published")
  expect headline_of(tab) == "Prices rose 116.9% from 2005 Q1 to 2024 Q4"
  tab.type("Match on", "First shared period")
  tab.reload()
  expect headline_of(tab) == "Prices rose 117.3% from 2005 Q1 to 2024 Q4"
}

test "inflation is taken out of the trend, and the base year leaves it alone" {
  tab = open_tab("/")
  tab.click("Adjust for inflation")
  expect headline_of(tab) == "After inflation, prices rose 43.1% from 2005 Q1 to 2024 Q4"
  tab.type("100 is", "Average of 2015")
  expect headline_of(tab) == "After inflation, prices rose 43.1% from 2005 Q1 to 2024 Q4"
}

test "only complete years are offered as the base" {
  tab = open_tab("/")
  years =
    tab.texts(css(".step option")).filter_map(text => text.strip_prefix("Average of ")?.to_int())
  expect years.size == 22 and not [2004, 2023, 2025].any(year => years.has(year))
}

test "a separate fragment that supplies no period is named, and isn't counted as a piece" {
  tab = open_saved(study_of(["2009-12 100, 2010-01 101, 2010-02 102", "2010-03 50"]))
  expect tab.texts(css(".step p"))[2]
    == "No fragments overlap. “B” supplies no period, and nothing connects it to the series."
  tab.click("Monthly")
  expect tab.texts(css(".step p"))[2]
    == "No fragments overlap. The series is in 2 pieces, which nothing connects."
  expect tab.is_visible("Link across the break at Mar 2010")
}

test "several fragments that supply no period are named together, and the note says why" {
  tab = open_saved(study_of(["2019Q1 100, 2019Q2 101, 2019Q3 102", "2019-02 50", "2019-08 60"]))
  expect tab.texts(css(".step p"))[2]
    == "No fragments overlap. “B” and “C” supply no period, and nothing connects them to the series."
  expect copied_note(tab).contains(
    "\n- B: monthly, Feb 2019. Not in the series, since a separate fragment has its periods.\n"
  )
}

test "a base year that goes with an unticked revision is kept, and the first period stands in" {
  tab = open_saved(study_of(["2018 100, 2019 110"]))
  add_fragment(tab, "R", "2019 110, 2020 121", revising: "A")
  tab.type("100 is", "Average of 2020")
  expect headline_of(tab) == "Prices rose 21.0% from 2018 to 2020"
  expect tab.is_visible("The editions agree wherever they meet.")
  tab.click("Use R")
  expect headline_of(tab) == "Prices rose 10.0% from 2018 to 2019"
  expect tab.value(role(:field, "100 is")) == "2020"
  expect tab.texts(css(".step option")).last() == "2020 (not complete)"
  expect tab.has_text(css(".chart-key"), "2018 = 100")
  tab.click("Use A")
  expect tab.is_visible("No fragment is in use. Tick one to see the series.")
}
