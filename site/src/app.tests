// The figures that the page tests expect of the example were worked out apart from this program.
import test_tabs { css, open_tab, role, wait }

with test_tabs

test "a first visit shows the example's trend" {
  tab = open_tab("/")
  expect tab.texts(css(".headline h2")) == ["Prices rose 120.8% from 2005 Q1 to 2024 Q4"]
  expect tab.is_visible(
    "That’s +4.09% a year. Other joining choices give totals from +116.6% to +121.4%."
  )
}

test "the table names each period's source, and marks the incomplete ones" {
  tab = open_tab("/")
  tab.click(role(:tab, "The series"))
  tab.type("Search periods, sources and notes", "incomplete")
  wait(1s)
  expect tab.texts(css(".series-table tbody td")) == [
    "2023 Q2", "210.63", "2005 Q1 = 100", "Producer prices 2021", "Incomplete: lacks Apr",
    "2025 Q1", "220.21", "2005 Q1 = 100", "Producer prices 2021", "Incomplete: lacks Mar",
  ]
}
