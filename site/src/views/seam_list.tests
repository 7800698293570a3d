import test_tabs { BrowserTab, css, open_tab, role }
import ./helpers {
  add_fragment, copied_note, downloaded, headline_of, listed_as_unused, open_empty_study,
  open_saved, study_of,
}

with test_tabs

test "the example's five seams are listed, with what was done at each" {
  tab = open_tab("/")
  expect tab.texts(css(".seam h3")) == [
    "Break at 2005 Q1",
    "Overlap at Jan 2010",
    "Revision at Jan 2016",
    "Overlap at 2017 Q1",
    "Overlap at Jan 2021",
  ]
  expect tab.texts(css("#seam-4 .source")) == ["Late-returns revision", "Builders’ survey"]
  expect tab.texts(css(".explanation")) == [
    "No complete shared period connects 2003 Q4 to 2005 Q1, so the levels on either side can’t be compared.",
    "“Ministry bulletin” is multiplied by 0.7590 to match over 2010 Q1 to 2011 Q4. Across their 8 shared quarters, the two drift apart by up to 3.1%.",
    "These are editions of one index, so neither is rescaled to match the other. Where both have a figure, they differ by up to 1.9%.",
    "“Producer prices 2010”, in each edition, is multiplied by 0.7767 to match over 2017 Q1 to 2017 Q4. Across their 4 shared quarters, the two drift apart by up to 1.6%.",
    "“Builders’ survey” is multiplied by 0.9967 to match over 2021 Q1 to 2021 Q4. Across their 4 shared quarters, the two drift apart by up to 1.9%.",
  ]
}

test "seams move to the ends of the overlaps when the earlier fragments are kept" {
  tab = open_tab("/")
  tab.type("Then keep", "Earlier fragment")
  tab.click("First published")
  expect tab.texts(css(".seam h3"))
    == ["Break at 2005 Q1", "Overlap at Jan 2012", "Overlap at 2018 Q1", "Overlap at Jan 2022"]
}

test "a close look shades the periods that were matched" {
  tab = open_tab("/")

  // It shows 2009 to 2012, and the overlap is 2010 and 2011.
  band = css("#seam-2 rect")
  expect (tab.attribute(band, "x"), tab.attribute(band, "width")) == (some("25"), some("50"))
  tab.type("Match on", "Last shared period")
  expect (tab.attribute(band, "x"), tab.attribute(band, "width")) == (some("68.75"), some("6.25"))
  expect tab.has_text(css("#seam-2"), "to match in 2011 Q4.")
}

test "a pin stands at its seam, and leads to its card from any tab" {
  tab = open_tab("/")
  expect tab.attribute(css(".seam-mark.apart"), "style") == "left: 12%; width: 4%;"
  tab.click(role(:tab, "The series"))
  tab.click("Seam 3: Revision")
  expect tab.is_focused(css("#seam-3"))
}

test "a fragment that only connects two others makes no seam, and both of its overlaps are listed" {
  tab = open_saved(study_of([
    "2009 100, 2010 110",
    "2010 55, 2011 60",
    "2010 220, 2011 240, 2012 264",
  ]))
  expect headline_of(tab) == "Prices rose 32.0% from 2009 to 2012"
  expect tab.texts(css("ol.seams h3")) == ["Linked through others at 2010"]
  expect tab.has_text(css("#seam-1"), "In all, “A” is multiplied by 2.0000 to match.")
  expect tab.is_visible("Links that scale a fragment without making a seam")
  expect tab.texts(css("ul.seams .explanation")).map(it => Text(it.cut_text(" to match").0))
    == ["“A” is multiplied by 0.5000", "“B” is multiplied by 4.0000"]
  expect copied_note(tab).contains("\n- Overlap with “B”, which makes no seam.")
}

const unused_heading = "Overlaps that weren't used"

// A runs from 2009 Q4 to 2010 Q4, B has 2010 Q4 and 2011 Q1, and C is 100 from 2010 Q1 to 2011 Q2.
fn three_reports(middle_of_a: Int, end_of_b: Int) -> BrowserTab {
  tab = open_empty_study()
  middle = [1, 2, 3].map(quarter => "2010Q{quarter} {middle_of_a}").join(", ")
  add_fragment(tab, "A", "2009Q4 100, {middle}, 2010Q4 100")
  add_fragment(tab, "B", "2010Q4 100, 2011Q1 {end_of_b}")
  add_fragment(tab, "C", "2010Q1 100, 2010Q2 100, 2010Q3 100, 2010Q4 100, 2011Q1 100, 2011Q2 100")
  tab
}

test "an overlap that set no factor is listed, here and in the method note, and changes no value" {
  tab = three_reports(110, 100)
  line = "“A” with “C”: 4 quarters from 2010 Q1 to 2010 Q4, with a widest gap of 10.0%."
  expect tab.is_visible(unused_heading) and listed_as_unused(tab) == [line]
  expect copied_note(tab).ends_with("\n{unused_heading}\n- {line}\n")
  expect downloaded(tab, ["index"]) == List.filled(7, Text("100.000000"))
}

test "the overlaps that weren't used follow her choices and ticks, and with none there's no heading" {
  tab = three_reports(100, 110)
  expect headline_of(tab).starts_with("Prices rose 5.0%") and tab.is_visible(unused_heading)
  expect listed_as_unused(tab)
    == ["“A” with “C”: 4 quarters from 2010 Q1 to 2010 Q4, with a widest gap of 5.0%."]
  tab.type("Match on", "First shared period")
  expect headline_of(tab).starts_with("Prices ended level") and not tab.is_visible(unused_heading)
  expect not copied_note(tab).contains(unused_heading)
  tab.type("Match on", "Whole overlap")
  tab.click("Use B")
  expect headline_of(tab).starts_with("Prices ended level") and not tab.is_visible(unused_heading)
}
