import test_tabs { BrowserTab, css, open_tab, role }
import ./helpers {
  add_fragment, choose_periods, copied_note, headline_of, open_empty_study, open_file,
  open_strike_study, saved_file,
}

with test_tabs

// It leaves the page on Other choices.
fn rows(tab: BrowserTab) -> List<Text> {
  tab.click(role(:tab, "Other choices"))
  cells = tab.texts(css(".leeway tbody tr > :first-child, .leeway .total > span"))
  cells.chunks(3).list().map(row => row.join(" | "))
}

fn below_headline(tab: BrowserTab) -> List<Text> { tab.texts(css(".headline p")) }

test "the example's overlaps are listed widest first, here and in the note" {
  tab = open_tab("/")
  sentence = "Matching each overlap on one period gives +113.4% to +127.7%."
  expect below_headline(tab)[1..] == [sentence]
  expect rows(tab) == [
    "“Ministry bulletin” with “Producer prices 2010” | +117.6% (2010 Q2) | +124.3% (2011 Q4)",
    "“Builders’ survey” with “Producer prices 2021” | +118.5% (2021 Q4) | +122.5% (2021 Q1)",
    "“Producer prices 2010” with “Builders’ survey” | +118.8% (2017 Q4) | +122.3% (2017 Q1)",
    "All together | +113.4% | +127.7%",
  ]
  tab.click("Use the highest total for “Builders’ survey” with “Producer prices 2021”")
  expect headline_of(tab) == "Prices rose 122.5% from 2005 Q1 to 2024 Q4"
  note = copied_note(tab)
  expect note.contains(sentence) and note.contains("\nOverlap by overlap\n- “Ministry bulletin”")
  expect note.contains("\n- All together: from +113.4% to +127.7%.\n")
}

fn three_reports() -> BrowserTab {
  tab = open_strike_study()
  add_fragment(tab, "C", "2012 90, 2013 108, 2014 120")
  tab
}

test "using all together chooses every overlap's period, in one step that can be undone" {
  set_time_limit(120s)
  tab = three_reports()
  expect headline_of(tab).starts_with("Prices rose 172.7%")
  expect below_headline(tab)[0].ends_with("give totals from +150.0% to +200.0%.")
  expect rows(tab) == [
    "“A” with “B” | +81.8% (2010) | +227.3% (2009)",
    "“B” with “C” | +150.0% (2013) | +200.0% (2012)",
    "All together | +66.7% | +260.0%",
  ]
  tab.click("Use the lowest total for All together")
  expect headline_of(tab).starts_with("Prices rose 66.7%")
  tab.click(role(:tab, "Seams"))
  expect tab.has_text(css("#seam-1"), "in 2010, which you chose.")
  expect tab.has_text(css("#seam-2"), "in 2013, which you chose.")
  expect not tab.has_text(css("#seam-1"), "Strike in 2010")
  tab.click("Undo")
  expect headline_of(tab).starts_with("Prices rose 172.7%")
  expect tab.has_text(css("#seam-1"), "over 2009 and 2011, which you chose.")
  expect tab.has_text(css("#seam-1"), "Strike in 2010")
}

test "the table follows her stretch, and with no rows there's no table and no sentence" {
  set_time_limit(120s)
  tab = three_reports()
  tab.type("Measure from", "2012")
  expect headline_of(tab) == "Prices rose 33.3% from 2012 to 2014"
  expect not copied_note(tab).contains("Overlap by overlap") and below_headline(tab).size == 1
  expect rows(tab).is_empty() and not tab.is_visible("Overlap by overlap")
  tab.type(role(:field, "Then keep"), "Earlier fragment")
  expect headline_of(tab).starts_with("Prices rose 21.2%") and tab.is_visible("Overlap by overlap")
  expect rows(tab)
    == ["“B” with “C” | +11.1% (2013) | +33.3% (2012)", "All together | +11.1% | +33.3%"]
}

fn quarters_and_months() -> BrowserTab {
  tab = open_empty_study()
  quarters = List.filled_by(8, at => "{2009 + at / 4}Q{at % 4 + 1} 100")
  levels = [40, 40, 50, 50, 50, 60, 60, 60].list() + List.filled(15, 66)
  months = List.filled_by(
    levels.size,
    at => "{2010 + (at + 1) / 12}-{((at + 1) % 12 + 1).zero_pad(2)} {levels[at]}",
  )
  add_fragment(tab, "A", quarters.join(", "))
  add_fragment(tab, "B", months.join(", "))
  tab
}

test "a yearly series offers the quarters that are shared, and its totals are after inflation" {
  set_time_limit(120s)
  tab = quarters_and_months()
  tab.click("Yearly")
  tab.click("Choose periods for “A” with “B”")
  expect tab.texts(css(".shared-periods tbody tr > *")).join(" ")
    == "2010 Q2 100.00 50.00 0.5000 2010 Q3 100.00 60.00 0.6000 2010 Q4 100.00 66.00 0.6600"
  tab.click("Cancel")
  choose_periods(tab, "#seam-1", ["2010 Q2"])
  expect headline_of(tab) == "Prices rose 32.0% from 2009 to 2011"
  tab.click("Paste an inflation index")
  tab.type(css("dialog label input"), "CPI")
  tab.type("Figures", "2009 100\n2010 105\n2011 110")
  tab.click(css("dialog .primary"))
  headline = "After inflation, prices rose 20.0% from 2009 to 2011"
  row = "“A” with “B” | −9.1% (2010 Q4) | +20.0% (2010 Q2)"
  expect headline_of(tab) == headline and rows(tab)[0] == row

  file = saved_file(tab)
  other = open_tab("/", browser: "another")
  open_file(other, file)
  expect headline_of(other) == headline and rows(other)[0] == row
}
