import test_tabs { BrowserTab, css, open_tab }

with test_tabs

fn ticks(tab: BrowserTab) -> List<Text> { tab.texts(css(".chart .tick")) }

test "the chart draws every fragment, and marks the two incomplete quarters" {
  tab = open_tab("/")
  expect tab.count(css(".fragment-line")) == 6 and tab.count(css(".incomplete-dot")) == 2
  expect ticks(tab) == ["100", "120", "140", "160", "180", "200", "220"]
}

test "a fragment keeps its shape as it slides from its own base into the series" {
  tab = open_tab("/")
  tab.set_reduced_motion(true)
  line = css(".fragment-line.color-6")
  spliced = tab.bounding_box(line)
  tab.click("As published")
  published = tab.bounding_box(line)
  expect published.height.is_near(spliced.height, 0.1) and published.y > spliced.y + 100.0
}

test "a lane is solid only where its fragment is used" {
  tab = open_tab("/")

  // The bulletin covers 2005 to 2011 and is used until 2009, on a timeline of 2001 to 2025.
  expect tab.attribute(css(".lane.color-2 .covered"), "style") == "left: 16%; width: 28%;"
  expect tab.attribute(css(".lane.color-2 .used"), "style") == "left: 16%; width: 20%;"
}
