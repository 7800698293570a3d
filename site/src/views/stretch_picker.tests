import test_tabs { BrowserTab, css, open_tab }
import ./helpers { headline_of }

with test_tabs

fn measuring_2013_to_2016() -> BrowserTab {
  tab = open_tab("/")
  tab.type("Measure from", "2013 Q1")
  tab.type("Measure to", "2016 Q4")
  tab
}

test "the trend and the comparison follow the stretch that's picked" {
  tab = measuring_2013_to_2016()
  expect headline_of(tab) == "Prices rose 30.5% from 2013 Q1 to 2016 Q4"
  expect tab.is_visible(
    "That’s +7.36% a year. Other joining choices give totals from +28.5% to +30.5%."
  )
  expect tab.attribute(css(".stretch"), "style") == "left: 48.5%; width: 15%;"
  tab.click("Yearly")
  expect headline_of(tab) == "Prices rose 24.8% from 2013 to 2016"
  tab.click("Reset")
  expect headline_of(tab) == "Prices rose 114.4% from 2005 to 2024"
}

test "a stretch never crosses a break" {
  tab = measuring_2013_to_2016()
  tab.type("Measure from", "2001 Q1")
  expect headline_of(tab) == "Prices rose 4.8% from 2001 Q1 to 2003 Q4"
  expect tab.texts(css("[aria-label='Measure to'] option")).last() == "2003 Q4"
}

test "a stretch that a new break cuts gives way to the longest piece" {
  tab = open_tab("/")
  tab.type("Measure from", "2013 Q1")
  tab.click("Use Builders’ survey")
  expect headline_of(tab).ends_with("from 2005 Q1 to 2017 Q4") and tab.count(css(".stretch")) == 0
}
