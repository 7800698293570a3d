import test_tabs { BrowserTab, css }
import ./helpers {
  add_fragment, choose_periods, downloaded, edit_fragment, headline_of, listed_as_unused,
  make_revision, open_empty_study, open_strike_study, yearly_a, yearly_b,
}

with test_tabs

fn idle(tab: BrowserTab) -> List<Text> { tab.texts(css(".idle-pick > div")) }

test "choosing at an unused overlap puts it to use, until newer choices join its fragments" {
  set_time_limit(120s)
  tab = open_empty_study()
  add_fragment(tab, "A", "2009Q4 100, 2010Q1 100, 2010Q2 100, 2010Q3 100, 2010Q4 100")
  add_fragment(tab, "B", "2010Q4 100, 2011Q1 110")
  add_fragment(tab, "C", "2010Q1 100, 2010Q2 100, 2010Q3 100, 2010Q4 100, 2011Q1 100, 2011Q2 100")
  expect headline_of(tab).starts_with("Prices rose 5.0%")
    and listed_as_unused(tab)[0].starts_with("“A” with “C”")

  // They meet at the one seam, so its card offers their periods too.
  expect tab.has_text(css("#seam-1"), "Choose periods")
  choose_periods(tab, ".unused-overlaps", ["2010 Q1", "2010 Q2", "2010 Q3", "2010 Q4"])
  expect headline_of(tab).starts_with("Prices ended level")
  expect listed_as_unused(tab)
    == ["“B” with “C”: 2 quarters from 2010 Q4 to 2011 Q1, with a widest gap of 10.0%."]
  choose_periods(tab, ".unused-overlaps", ["2011 Q1"])
  expect headline_of(tab).starts_with("Prices ended level")
  expect listed_as_unused(tab)[0].starts_with("“A” with “B”") and idle(tab).is_empty()
  choose_periods(tab, ".unused-overlaps", ["2010 Q4"])
  expect headline_of(tab).starts_with("Prices rose 10.0%")
  expect listed_as_unused(tab)[0].starts_with("“A” with “C”")
  expect idle(tab) == [
    "Your choice of 2010 Q1 to 2010 Q4 at “A” with “C” does nothing, since your more recent choices already join them.",
  ]
  tab.click("Clear the choice of 2010 Q1 to 2010 Q4 at “A” with “C”")
  expect idle(tab).is_empty() and headline_of(tab).starts_with("Prices rose 10.0%")
}

test "a choice uses the periods that are still shared, and applies again when they come back" {
  set_time_limit(120s)
  tab = open_strike_study()
  edit_fragment(tab, "B", yearly_b.replace("2009 50, ", ""))
  expect headline_of(tab).starts_with("Prices rose 107.7%")
  expect tab.has_text(css(".explanation"), "to match in 2011, which you chose.")
  expect tab.texts(css(".seam .warning")) == ["2009 is no longer shared."] and idle(tab).is_empty()
  edit_fragment(tab, "A", "2008 100, 2009 100, 2010 100")
  expect headline_of(tab).starts_with("Prices rose 50.0%")
  expect tab.has_text(css(".explanation"), "to match in 2010. That’s the only year")
  told = "Your choice of 2009 and 2011 at “A” with “B” does nothing, since they no longer share any of its periods."
  expect idle(tab) == [told]
  edit_fragment(tab, "A", "2008 100, 2009 100")
  expect downloaded(tab, ["piece"]) == ["1", "1", "2", "2", "2", "2"] and idle(tab) == [told]
  edit_fragment(tab, "A", yearly_a)
  edit_fragment(tab, "B", yearly_b)
  expect headline_of(tab).starts_with("Prices rose 125.0%")
  expect idle(tab).is_empty() and tab.count(css(".seam .warning")) == 0
}

test "a choice waits while a fragment is unticked or the two are one, and goes if one is removed" {
  set_time_limit(120s)
  tab = open_strike_study()
  tab.click("Use B")
  expect idle(tab).join("").ends_with("since “B” isn’t in use.")
  tab.click("Use B")
  make_revision(tab, "B", "A")
  expect idle(tab).join("").ends_with("since they’re now editions of one fragment.")
  make_revision(tab, "B", "Nothing")
  expect headline_of(tab).starts_with("Prices rose 125.0%")
  tab.click("Remove B")
  expect idle(tab).is_empty()
}
