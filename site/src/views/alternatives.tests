import test_tabs { BrowserTab, css, open_tab, role }

with test_tabs

fn comparing() -> BrowserTab {
  tab = open_tab("/")
  tab.click(role(:tab, "Other choices"))
  tab
}

fn column(tab: BrowserTab, number: Int) -> Text {
  tab.texts(css(".alternatives tbody tr > :nth-child({number})")).join(" ")
}

test "all twelve ways of joining the example are compared" {
  tab = comparing()
  expect column(tab, 4)
    == "+120.8% +120.8% +121.4% +121.4% +120.0% +120.0% +116.9% +116.9% +117.3% +117.3% +116.6% +116.6%"
  expect column(tab, 5).starts_with("+4.09% +4.09% +4.11% +4.11% +4.07% +4.07% +4.00%")
  expect column(tab, 6) == "0.0% +1.6% −1.2% −2.1% +1.6% +2.3% −1.8% −2.8% −2.8% −3.6% −1.9% −1.9%"
  expect tab.texts(css(".drift .tick")) == ["+4%", "+2%", "0%", "−2%", "−4%"]
}

test "pointing at a row picks out its line, however the rows are sorted" {
  tab = comparing()
  tab.click("Total change")
  tab.hover("Use First published, Whole overlap, Later fragment")

  // It ends 1.76% below the chosen series, on an axis where 4% is half of the height.
  expect tab.attribute(css(".pointed"), "d")?.ends_with("L99.38 71.98") == true
}

test "using an alternative makes it the series" {
  tab = comparing()
  tab.click("Use First published, Last shared period, Earlier fragment")
  expect tab.has_text(css(".headline h2"), "116.6%")
    and tab.value(role(:field, "Then keep")) == "earlier"
  expect column(tab, 7).ends_with("Use Yours")
}

test "a series with no joins has nothing to compare" {
  tab = comparing()
  for name in ["Producer prices 2010", "Late-returns revision", "Builders’ survey"] {
    tab.click("Use {name}")
  }

  expect tab.has_text(css(".panel"), "There’s nothing to compare.")
}
