import test_tabs { css, open_tab }

with test_tabs

test "pointing at a period shows its value and the working behind it" {
  tab = open_tab("/")

  // The middle of 2016 Q1 is 60.5% of the way from 2001 to 2026.
  tab.point_at("Read the chart", 0.605 * tab.bounding_box("Read the chart").width, 50.0)
  expect tab.texts(css(".readout p > *"))
    == ["2016 Q1", "176.61", "Late-returns revision", "130.97 × 1.3485"]
  tab.hover("Spliced")
  expect tab.count(css(".readout")) == 0
}

test "the keys read the chart too, and stop at its end" {
  tab = open_tab("/")
  tab.click("Adjust for inflation")
  tab.press_in("Read the chart", "end")
  tab.press("right")
  expect tab.texts(css(".readout strong")) == ["2025 Q1", "220.21", "142.21"]
  expect tab.texts(css(".readout .warning")) == ["Incomplete: lacks Mar"]
  tab.press("left")
  expect tab.attribute("Read the chart", "aria-valuetext")
    == "2024 Q4: 143.07, from Producer prices 2021"
}
