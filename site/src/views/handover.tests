// A year in which a quarterly fragment hands over to a monthly one.
import test_tabs { BrowserTab, css }
import ./helpers {
  add_fragment, downloaded, edit_fragment, headline_of, link_by_same_base, months_of,
  open_empty_study,
}

with test_tabs

// A is 100 in each quarter from 2009 Q1 to 2010 Q2, and B has these figures.
fn shown_yearly(monthly: [Text]) -> BrowserTab {
  tab = open_empty_study()
  add_fragment(tab, "A", "2009Q1 100, 2009Q2 100, 2009Q3 100, 2009Q4 100, 2010Q1 100, 2010Q2 100")
  add_fragment(tab, "B", monthly.join(", "))
  tab.click("Yearly")
  tab
}

fn years(tab: BrowserTab) -> List<Text> {
  downloaded(tab, ["period", "index", "piece", "coverage", "sources", "seams"])
}

test "a quarterly and a monthly fragment that overlap make up a year between them" {
  tab = shown_yearly(months_of(2010, 4, 6, 50) + months_of(2010, 7, 12, 60))
  expect years(tab)
    == ["2009|100.000000|1|complete|A|", "2010|110.000000|1|complete|A; B|1: Overlap"]
  expect tab.texts(css(".seam h3")) == ["Overlap at Apr 2010"]
  expect headline_of(tab) == "Prices rose 10.0% from 2009 to 2010"
}

test "once two fragments are linked, a whole quarter takes the place of two of its months" {
  tab = shown_yearly(months_of(2010, 5, 6, 90) + months_of(2010, 7, 12, 130))
  expect years(tab)[1] == "2010|100.000000|2|incomplete: only 8 of 12 months|B|1: Break"
  link_by_same_base(tab)
  expect years(tab)[1] == "2010|115.000000|1|complete|A; B|1: Your link"
  expect tab.texts(css(".seam h3")) == ["Your link at Jul 2010"]

  edit_fragment(tab, "B", (months_of(2010, 5, 6, 90) + months_of(2010, 7, 11, 130)).join(", "))
  expect years(tab)[1] == "2010|113.636364|1|incomplete: lacks Dec|A; B|1: Your link"
}
