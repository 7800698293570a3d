import test_tabs { BrowserTab, css, open_tab, role, wait }
import ./helpers { column }

with test_tabs

fn searching(words: Str) -> BrowserTab {
  tab = open_tab("/")
  tab.click(role(:tab, "The series"))
  tab.type("Search periods, sources and notes", words)
  wait(1s)
  tab
}

test "the table names each period's source, and marks the incomplete ones" {
  tab = searching("incomplete")
  expect tab.texts(css(".series-table tbody td")) == [
    "2023 Q2", "210.63", "", "2005 Q1 = 100", "Producer prices 2021", "Incomplete: lacks Apr",
    "2025 Q1", "220.21", "", "2005 Q1 = 100", "Producer prices 2021", "Incomplete: lacks Mar",
  ]
  expect tab.texts(css(".series-table .incomplete")) == ["210.63", "220.21"]
}

test "the table marks the period at each seam" {
  tab = searching("seam")
  expect column(tab, ".series-table", 1) == ["2005 Q1", "2010 Q1", "2016 Q1", "2017 Q1", "2021 Q1"]
  expect column(tab, ".series-table", 2) == ["100.00", "136.02", "176.61", "181.10", "171.08"]
  expect tab.texts(css(".series-table .badge"))[..3]
    == ["Seam 1: Break", "Seam 2: Overlap", "Seam 3: Revision"]
}

test "the table sorts by the index" {
  tab = searching("seam")
  tab.click("Index")
  expect column(tab, ".series-table", 1) == ["2005 Q1", "2010 Q1", "2021 Q1", "2016 Q1", "2017 Q1"]
}

test "the table shows the index before and after inflation" {
  tab = searching("2024 Q4")
  tab.click("Adjust for inflation")
  expect column(tab, ".series-table", 2) == ["220.79"]
    and column(tab, ".series-table", 3) == ["143.07"]
}
