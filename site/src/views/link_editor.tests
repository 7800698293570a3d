import test_tabs { BrowserTab, css, open_tab, role }
import ./helpers {
  add_fragment, downloaded, headline_of, link_across, link_by_same_base, make_revision,
  open_empty_study, open_saved, study_of,
}

with test_tabs

// The annex goes from 99.5 to 104.3, and the rest of the series rises 120.788%.
fn linked_by_change() -> BrowserTab {
  tab = open_tab("/")
  tab.click("Supply a link")
  tab.type("Change in percent", "4.5")
  tab.type("Where that’s from", "Invoices")
  tab.click("Link them")
  tab
}

test "a supplied change joins the two pieces, and is cited" {
  tab = linked_by_change()
  expect headline_of(tab) == "Prices rose 141.9% from 2001 Q1 to 2024 Q4"
  expect tab.texts(css("#seam-1 .explanation")) == [
    "“Inquiry annex” is multiplied by 0.8964, on the supplied assumption that prices rose 4.5% from 2003 Q4 to 2005 Q1. Source: Invoices",
  ]
  expect not tab.is_visible("Supply a link")
}

test "a link can be changed to a shared base or a factor, and removed" {
  tab = linked_by_change()
  tab.click("Change the link")
  tab.click("They have the same base")
  tab.click("Link them")
  expect headline_of(tab) == "Prices rose 116.8% from 2001 Q1 to 2024 Q4"
  tab.click("Edit the link from “Inquiry annex” to “Ministry bulletin”")
  tab.click("A published linking factor")
  tab.type("Multiply the earlier figures by", "0.5")
  tab.click("Link them")
  expect headline_of(tab) == "Prices rose 333.6% from 2001 Q1 to 2024 Q4"
  tab.click("Remove the link from “Inquiry annex” to “Ministry bulletin”")
  expect headline_of(tab) == "Prices rose 120.8% from 2005 Q1 to 2024 Q4"
}

test "a link's form opens with all that was entered before" {
  tab = linked_by_change()
  tab.click("Change the link")
  expect tab.value(role(:field, "Change in percent")) == "4.5"
  tab.click("A published linking factor")
  tab.type("Multiply the earlier figures by", "0.5")
  tab.click("Link them")
  tab.click("Change the link")
  expect tab.value(role(:field, "Multiply the earlier figures by")) == "0.5"
  expect tab.value(role(:field, "Where that’s from")) == "Invoices"
}

test "nothing is linked without a possible number" {
  tab = open_tab("/")
  tab.click("Link across the break at 2005 Q1")
  tab.click("Link them")
  expect tab.is_visible("Enter the number first.")
  tab.type("Change in percent", "-100")
  tab.click("Link them")
  tab.click("Cancel")
  expect tab.is_visible("Supply a link") and tab.count(css(".your-link")) == 0
}

test "a real overlap takes over from a supplied link, which says so" {
  tab = linked_by_change()
  expect tab.count(css(".your-link .warning")) == 0
  add_fragment(tab, "Missing years", "2003 Q4 50\n2005 Q1 100")
  expect headline_of(tab) == "Prices rose 362.9% from 2001 Q1 to 2024 Q4"
  expect tab.count(css(".your-link .warning")) == 1
}

// A is linked to B and B to C. Her link from A to C, made while B was unticked, is a spare.
fn with_a_spare_link() -> BrowserTab {
  tab = open_empty_study()
  for (name, text) in [("A", "2001 100"), ("B", "2003 100"), ("C", "2005 100")] {
    add_fragment(tab, name, text)
  }

  link_across(tab, "2003", "10")
  link_across(tab, "2005", "10")
  tab.click("Use B")
  link_across(tab, "2005", "50")
  tab.click("Use B")
  expect headline_of(tab) == "Prices rose 21.0% from 2001 to 2005"
  tab
}

test "citing a link's source leaves the trend alone" {
  tab = with_a_spare_link()
  tab.click("Edit the link from “A” to “B”")
  tab.type("Where that’s from", "Invoices")
  tab.click("Link them")
  expect headline_of(tab) == "Prices rose 21.0% from 2001 to 2005"
}

test "removing a spare link leaves the one in use, though both are now between the same two" {
  tab = with_a_spare_link()
  tab.click("Edit B")
  tab.type("Figures", "2001 100\n2003 100")
  tab.type("Revision of", "A")
  tab.click("Save changes")
  tab.click(css(".your-link:last-of-type [data-tip=Remove]"))
  expect headline_of(tab) == "Prices rose 10.0% from 2001 to 2005"
}

test "a link stays with a fragment that's made a revision, and is changed back" {
  set_time_limit(120s)
  tab = open_empty_study()
  add_fragment(tab, "A", "2008 100, 2009 110, 2010 120")
  add_fragment(tab, "B", "2010 100, 2011 104, 2012 110")
  add_fragment(tab, "C", "2013 112, 2014 115")
  link_by_same_base(tab)
  expect headline_of(tab) == "Prices rose 38.0% from 2008 to 2014"
  make_revision(tab, "B", "A")
  expect headline_of(tab) == "Prices rose 15.0% from 2008 to 2014"
  tab.reload()
  make_revision(tab, "B", "Nothing")
  expect headline_of(tab) == "Prices rose 38.0% from 2008 to 2014"
  expect downloaded(tab, ["period", "change_on_year"]).has("2013|1.818182")
  expect tab.texts(css(".your-link > div"))
    == ["Your link from “B” to “C”: both have the same base."]
}

test "a removed revision's link passes to its original, and Undo gives it back" {
  set_time_limit(120s)
  tab = open_saved(study_of([
    "2008 100, 2009 110, 2010 120",
    "2010 100, 2011 104, 2012 110",
    "2013 112, 2014 115",
  ]))
  link_across(tab, "2013", "-2")
  supplied = "Your link from “B” to “C”: prices fell 2% from 2012 to 2013."
  expect headline_of(tab) == "Prices rose 32.8% from 2008 to 2014"
  expect tab.texts(css(".your-link > div")) == [supplied]
  make_revision(tab, "B", "A")
  expect headline_of(tab) == "Prices rose 10.7% from 2008 to 2014"
  tab.click("Remove B")
  expect tab.texts(css(".your-link > div")) == [
    "Your link from “A” to “C”: prices fell 2% from 2012 to 2013. It isn’t in use, since they’re already connected or a figure is gone.",
  ]
  expect tab.has_text(css(".steps"), "The series is in 2 pieces")
  expect headline_of(tab) == "Prices rose 20.0% from 2008 to 2010"
  tab.click("Undo")
  expect headline_of(tab) == "Prices rose 10.7% from 2008 to 2014"
  expect tab.texts(css(".your-link > div")) == [supplied]
}
