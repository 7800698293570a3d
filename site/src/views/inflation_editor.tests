import test_tabs { css, open_tab, role, wait }
import ./helpers { headline_of }

with test_tabs

test "a short inflation index adjusts what it covers, and the rest is said to have no real value" {
  tab = open_tab("/")
  tab.click("Edit the inflation index")
  tab.type("Figures", "2005 Q1 50\n2024 Q4 200")
  tab.click("Adjust by this index")
  expect headline_of(tab) == "After inflation, prices fell 44.8% from 2005 Q1 to 2024 Q4"
  expect tab.has_text(css(".steps"), "91 quarters are not covered")
  tab.click(role(:tab, "The series"))
  tab.type("Search periods, sources and notes", "2010 Q1 producer")
  wait(1s)
  expect tab.texts(css(".series-table tbody td"))[..3]
    == ["2010 Q1", "136.02", "no inflation figure"]
}

test "an index with a negative figure, as a list of rates has, is refused" {
  tab = open_tab("/")
  tab.click("Edit the inflation index")
  tab.type("Figures", "2008 3.2\n2009 -0.4")
  tab.click("Adjust by this index")
  expect tab.is_visible("The figures can’t be read yet.")
  tab.click("Cancel")
  expect not tab.is_checked("Adjust for inflation")
}
