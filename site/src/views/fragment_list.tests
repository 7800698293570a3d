import test_tabs { BrowserTab, css, open_tab, wait }
import ./helpers { downloaded, fragment_names, headline_of, open_saved, study_of }

with test_tabs

fn start_pasting(name: Str, text: Str) -> BrowserTab {
  tab = open_tab("/")
  tab.click("Paste a fragment")
  tab.type("Name", name)
  tab.type("Figures", text)
  tab
}

test "a pasted fragment is previewed, and then carries the series on" {
  tab = start_pasting("Flash estimate", "Table 1\n2024 Q4\t50\n2025 Q2\t100")
  expect tab.texts(css(".preview p")) == [
    "2 quarterly figures, 2024 Q4 to 2025 Q2",
    "There’s no figure for 2025 Q1.",
    "Skipped as text: line 1.",
  ]
  tab.click("Add fragment")
  expect headline_of(tab) == "Prices rose 341.6% from 2005 Q1 to 2025 Q2"
  expect fragment_names(tab).last() == "Flash estimate"
}

test "bad figures are refused by their line, and the refusal goes once they're mended" {
  tab = start_pasting("Flash", "2024 Q4 50\n2025 Q1 5o")
  expect tab.texts(css(".problems li")) == ["Line 2: “5o” isn’t a number."]
  tab.click("Add fragment")
  expect tab.texts(css("dialog [role=alert]")) == ["The figures can’t be read yet."]
  tab.type("Figures", "101.4\n102.6")
  expect tab.count(css(".problems li")) == 2
  tab.type("Figures", "Prices")
  expect tab.has_text(css(".preview"), "No line has both a period and a figure")
  tab.type("Figures", "2024 Q4 50")
  expect tab.count(css("dialog [role=alert]")) == 0 and fragment_names(tab).size == 6
}

test "a revision replaces figures without being rescaled, and a large one gets a warning" {
  tab = start_pasting("Erratum", "2024-10 253.2\n2024-11 253.8\n2024-12 253.4")
  tab.type("Revision of", "Producer prices 2021")
  expect tab.has_text(css(".alert.warning"), "by up to 100.0%")
  tab.click("Add fragment")
  expect headline_of(tab) == "Prices rose 341.6% from 2005 Q1 to 2024 Q4"
}

test "Escape asks before it discards a half-filled form" {
  tab = start_pasting("Half", "2024 Q4 50")
  tab.press_in("Name", "escape")
  tab.click("Keep editing")
  expect tab.value("Figures") == "2024 Q4 50"
  tab.press_in("Name", "escape")
  tab.click("Discard")
  tab.click("Paste a fragment")
  expect tab.value("Name") == "" and fragment_names(tab).size == 6
}

test "the keys can leave the box of figures" {
  tab = start_pasting("Keys", "2024 Q4 50")
  tab.press_in("Figures", "escape")
  tab.press("tab")
  expect tab.is_focused("Cancel")
}

test "a file can stand in for a paste, unless it isn't text" {
  tab = start_pasting("File", "")
  tab.add_file("index.csv", "text/csv", "date,value\n2025-01-01,1\n2025-04-01,2\n".bytes)
  tab.add_file("index.xlsx", "application/zip", [0xff, 0xfe, 0xfd])
  tab.drop_files("Figures", ["index.csv"])
  tab.drop_files("Figures", ["index.xlsx"])
  wait(1s)
  expect tab.texts(css(".preview p"))[..2]
    == ["That isn’t a small text or CSV file.", "2 quarterly figures, 2025 Q1 to 2025 Q2"]
}

test "editing a fragment changes it in place" {
  tab = open_tab("/")
  tab.click("Edit Ministry bulletin")
  expect tab.value("Published") == "Mar 2012" and tab.is_visible("The base looks like 2005 = 100.")
  tab.type("Name", "Gazette")
  tab.click("Save changes")
  expect fragment_names(tab)[..2] == ["Inquiry annex", "Gazette"] and fragment_names(tab).size == 6
}

test "leaving out the fragment that connects two others splits the series" {
  tab = open_tab("/")
  tab.click("Use Builders’ survey")
  expect headline_of(tab).ends_with("from 2005 Q1 to 2017 Q4")
  tab.click("Use Builders’ survey")
  tab.click("Remove Late-returns revision")
  expect headline_of(tab) == "Prices rose 116.9% from 2005 Q1 to 2024 Q4"
}

test "the preview names the columns of a table that are left out" {
  tab = start_pasting("Flash", "Year Jul Aug Sep Oct Nov* Dec*\n2024 1 2 3 4 5 6")
  expect tab.texts(css(".preview p")) == [
    "4 monthly figures, Jul 2024 to Oct 2024",
    "Skipped as not a month or a quarter: “Nov*” and “Dec*”.",
  ]
}

fn preview_of(tab: BrowserTab, lines: Str) -> List<Text> {
  tab.type("Figures", lines.replace(" / ", "\n"))
  tab.texts(css(".preview :is(p, li)"))
}

test "the preview says how tables were read, what was rounded, and the first few problems" {
  tab = start_pasting("Tables", "")
  expect preview_of(
    tab,
    "Year Q1 Q2 / 2018 100 101 / Page 2 / 2019 104 105 / Year Q3 Q4 / 2018 102 103 / Revised May",
  ) == ["6 quarterly figures, 2018 Q1 to 2019 Q2", "Skipped as text: lines 3 and 7."]
  expect preview_of(tab, "Revised May / 2018 100 / 2019 110") == [
    "2 monthly figures, May 2018 to May 2019",
    "There’s no figure for Jun 2018, Jul 2018, Aug 2018 and 8 more.",
  ]
  expect preview_of(tab, "Index Q4 / 2018 104 / 2019 110.0000005") == [
    "2 quarterly figures, 2018 Q4 to 2019 Q4",
    "There’s no figure for 2019 Q1, 2019 Q2 and 2019 Q3.",
    "Figures are rounded to six decimal places.",
  ]
  expect preview_of(tab, "2014 x / 2015 x / 2016 x / 2017 x / 2018 x / 2019 x")
    == List.filled_by(4, at => "Line {at + 1}: “x” isn’t a number.") + ["And 2 more."]
}

test "a column of fourth quarters is matched on a fourth quarter" {
  tab = open_saved(study_of([
    "Year Q4, 2018 100, 2019 110",
    "2019Q1 95, 2019Q2 100, 2019Q3 105, 2019Q4 110, 2020Q1 110, 2020Q2 110, 2020Q3 110, 2020Q4 110",
  ]))
  expect headline_of(tab) == "Prices rose 10.0% from 2018 Q4 to 2020 Q4"
}

test "months with empty cells between them make incomplete quarters" {
  tab = open_saved(study_of(["2018-01-01,100\n2018-02-01,\n2018-03-01,\n2018-04-01,103"]))
  expect headline_of(tab) == "There’s no trend to measure yet"
  expect downloaded(tab, ["period", "coverage"])
    == ["2018-Q1|incomplete: lacks Feb and Mar", "2018-Q2|incomplete: lacks May and Jun"]
}
