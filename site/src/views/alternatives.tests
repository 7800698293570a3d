import test_tabs { BrowserTab, css, open_tab, role }
import ./helpers { add_fragment, column, headline_of, open_empty_study }

with test_tabs

fn comparing() -> BrowserTab {
  tab = open_tab("/")
  tab.click(role(:tab, "Other choices"))
  tab
}

test "all twelve ways of joining the example are compared" {
  tab = comparing()
  expect column(tab, ".alternatives", 4).join(" ")
    == "+120.8% +120.8% +121.4% +121.4% +120.0% +120.0% +116.9% +116.9% +117.3% +117.3% +116.6% +116.6%"
  expect column(tab, ".alternatives", 5)
    .join(" ")
    .starts_with("+4.09% +4.09% +4.11% +4.11% +4.07% +4.07% +4.00%")
  expect column(tab, ".alternatives", 6).join(" ")
    == "0.0% +1.6% −1.2% −2.1% +1.6% +2.3% −1.8% −2.8% −2.8% −3.6% −1.9% −1.9%"
  expect tab.texts(css(".drift .tick")) == ["+4%", "+2%", "0%", "−2%", "−4%"]
}

test "pointing at a row picks out its line, however the rows are sorted" {
  tab = comparing()
  tab.click("Total change")
  tab.hover("Use First published, Whole overlap, Later fragment")

  // It ends 1.76% below the chosen series, on an axis where 4% is half of the height.
  expect tab.attribute(css(".pointed"), "d")?.ends_with("L99.38 71.98") == true
}

test "using an alternative makes it the series" {
  tab = comparing()
  tab.click("Use First published, Last shared period, Earlier fragment")
  expect tab.has_text(css(".headline h2"), "116.6%")
    and tab.value(role(:field, "Then keep")) == "earlier"
  expect column(tab, ".alternatives", 7).join(" ").ends_with("Use Yours")

  // The stretch isn't fixed unless it has to be, so the headline still follows new figures.
  expect not tab.is_visible("Reset")
}

test "a series with no joins has nothing to compare" {
  tab = comparing()
  for name in ["Producer prices 2010", "Late-returns revision", "Builders’ survey"] {
    tab.click("Use {name}")
  }

  expect tab.has_text(css(".panel"), "There’s nothing to compare.")
}

test "using a row gives that row's trend, even if it makes another piece the longest" {
  tab = open_empty_study()
  for (name, text) in [
    ("Old", "2018Q3 100\n2018Q4 110"),
    ("Middle", "2018-10 10\n2018-11 10\n2018-12 10\n2019-01 10"),
    ("New", "2019-03 5\n2019-04 5\n2019-05 5\n2019-06 5\n2019-07 10\n2019-08 10\n2019-09 10"),
    ("Newest", "2019-09 1"),
  ] {
    add_fragment(tab, name, text)
  }

  // 2019 Q1 goes to whichever side of the break is kept, and makes that side the longer.
  tab.click(role(:tab, "Other choices"))
  expect column(tab, ".alternatives", 4).join(" ")
    == "+100.0% +100.0% +100.0% +100.0% +100.0% +100.0%"
  tab.click("Use Latest revision, Whole overlap, Earlier fragment")
  expect headline_of(tab) == "Prices rose 100.0% from 2019 Q2 to 2019 Q3"
  tab.click("Reset")
  expect headline_of(tab) == "Prices rose 10.0% from 2018 Q3 to 2018 Q4"
}
