import test_tabs { BrowserTab, css, open_tab, role }
import ../study { Details, Study }
import ./helpers {
  add_fragment, choose_periods, column, copied_note, downloaded, edit_fragment, headline_of,
  open_empty_study, open_saved, open_strike_study, open_two_reports, study_of, yearly_a,
}

with test_tabs

fn offered(tab: BrowserTab) -> Text { tab.texts(css(".shared-periods tbody tr > *")).join(" ") }

test "each shared period is offered with its figures and its factor, and one has to be ticked" {
  set_time_limit(120s)
  tab = open_two_reports()
  expect headline_of(tab).starts_with("Prices rose 100.0%")
  tab.click("Choose periods for “A” with “B”")
  expect offered(tab)
    == "2009 100.00 50.00 0.5000 2010 100.00 90.00 0.9000 2011 200.00 130.00 0.6500"
  tab.click("Match on these")
  expect tab.is_visible("Tick at least one period.")
  expect headline_of(tab).starts_with("Prices rose 100.0%")
}

test "her periods set the factor, and are named with her reason, until she clears them" {
  set_time_limit(120s)
  tab = open_strike_study()
  expect headline_of(tab).starts_with("Prices rose 125.0%")
  expect downloaded(tab, ["index"])
    == ["100.000000", "83.333333", "150.000000", "216.666667", "225.000000", "225.000000"]
  told = "“A” is multiplied by 0.6000 to match over 2009 and 2011, which you chose. Across their 3 shared years, the two drift apart by up to 80.0%. Reason: Strike in 2010"
  expect tab.texts(css(".explanation")) == [told] and copied_note(tab).contains(told)
  tab.click(role(:tab, "Other choices"))
  expect column(tab, ".alternatives", 2) == ["Whole overlap", "Whole overlap"]
  tab.click(role(:tab, "Seams"))
  tab.click("Clear the choice at “A” with “B”")
  expect headline_of(tab).starts_with("Prices rose 100.0%")
  tab.click("Undo")
  tab.reload()
  expect tab.texts(css(".explanation")) == [told]
}

test "a run is ticked at once, the close look shades just her periods, and the form remembers" {
  set_time_limit(120s)
  tab = open_tab("/")
  button = "Choose periods for “Ministry bulletin” with “Producer prices 2010”"
  tab.click(button)
  tab.type("Run from", "2011 Q1")
  tab.click("Tick this run")
  tab.click(role(:checkbox, "2010 Q1"))
  tab.type("Reason", " Audited ")
  tab.click("Match on these")
  expect tab.has_text(css("#seam-2"), "over 2010 Q1 and 2011 Q1 to 2011 Q4, which you chose.")

  // It shows 2009 to 2012.
  bands = [1, 2].map(number => css("#seam-2 rect:nth-of-type({number})"))
  expect tab.count(css("#seam-2 rect")) == 2
  expect bands.map(it => (tab.attribute(it, "x") else "", tab.attribute(it, "width") else ""))
    == [("25", "6.25"), ("50", "25")]
  tab.click(button)
  expect tab.is_checked(role(:checkbox, "2010 Q1"))
    and not tab.is_checked(role(:checkbox, "2010 Q2"))
  expect tab.value(role(:field, "Reason")) == "Audited"
}

test "a choice belongs to a fragment with its revisions, and passes to one if that's unticked" {
  set_time_limit(120s)
  tab = open_strike_study()
  add_fragment(tab, "R", "2009 50, 2010 90, 2011 175, 2012 135, 2013 135", revising: "B")
  expect headline_of(tab).starts_with("Prices rose 80.0%")
  tab.click("First published")
  expect headline_of(tab).starts_with("Prices rose 125.0%")
  tab.click("Use B")
  expect headline_of(tab).starts_with("Prices rose 80.0%")
  tab.click("Latest revision")
  expect headline_of(tab).starts_with("Prices rose 80.0%")
  tab.click("Clear the choice at “A” with “R”")
  tab.click("Use B")
  expect not tab.has_text(css("#seam-1"), "which you chose")
}

test "a run of her periods that's no longer shared is named at the seam" {
  set_time_limit(120s)
  tab = open_saved(study_of([yearly_a, "2009 50, 2010 90, 2011 130, 2012 135"]))
  choose_periods(tab, "#seam-1", ["2009", "2010", "2011"])
  expect headline_of(tab) == "Prices rose 100.0% from 2008 to 2012"
  edit_fragment(tab, "B", "2011 130, 2012 135")
  expect headline_of(tab) == "Prices rose 107.7% from 2008 to 2012"
  expect tab.texts(css(".seam .warning")) == ["2009 to 2010 are no longer shared."]
}

test "an overlap that makes no seam offers its periods too" {
  set_time_limit(120s)
  tab = open_empty_study()
  add_fragment(tab, "A", "2010 100, 2011 100")
  add_fragment(tab, "B", "2009 1, 2010 50, 2011 70, 2012 1")
  choose_periods(tab, "ul.seams", ["2011"])
  expect tab.has_text(css("ul.seams"), "multiplied by 0.7000 to match in 2011, which you chose.")
}

test "one year out of ten is chosen in a few steps" {
  set_time_limit(120s)
  var study = Study()
  for (name, rise) in [("A", 0), ("B", 1)] {
    months =
      List.filled_by(120, at => "{2010 + at / 12}-{(at % 12 + 1).zero_pad(2)} {100 + rise * at}")
    study.add(Details { name, text: months.join("\n") })
  }

  tab = open_saved(study)
  tab.click("Choose periods for “A” with “B”")
  tab.type("Run from", "Jan 2015")
  tab.type("Run to", "Dec 2015")
  tab.click("Tick this run")
  expect tab.is_visible("With 12 ticked, “A” is multiplied by 1.6550.")
  tab.click("Match on these")
  expect tab.has_text(css(".explanation"), "1.6550 to match over Jan 2015 to Dec 2015, which you")
}
