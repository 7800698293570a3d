// Steps for page tests, in which figures are written as in "2019Q1 100, 2019Q2 101.5".
import csv
import json
import test_tabs { BrowserTab, css, open_blank_tab, open_tab, role, wait }
import ../study { Details, Study }

pub fn open_empty_study() -> BrowserTab {
  tab = open_tab("/")
  tab.click("Start your own")
  tab
}

// A study of these fragments, which are named A, B and so on.
pub fn study_of(fragments: [Str]) -> Study {
  var study = Study()
  for at, figures in fragments {
    study.add(Details { name: "{Char(u8('A' + at))}", text: figures.replace(", ", "\n") })
  }

  study
}

pub fn open_saved(study: Study) -> BrowserTab {
  tab = open_blank_tab()
  tab.store(:local, "study", json.encode(study))
  tab.visit("/")
  tab
}

pub const yearly_a: Str = "2008 100, 2009 100, 2010 100, 2011 200"
pub const yearly_b: Str = "2009 50, 2010 90, 2011 130, 2012 135, 2013 135"

pub fn open_two_reports() -> BrowserTab {
  tab = open_empty_study()
  add_fragment(tab, "A", yearly_a)
  add_fragment(tab, "B", yearly_b)
  tab
}

// The same, matched on 2009 and 2011.
pub fn open_strike_study() -> BrowserTab {
  tab = open_two_reports()
  choose_periods(tab, "#seam-1", ["2009", "2011"], reason: "Strike in 2010")
  tab
}

pub fn months_of(year: Int, first: Int, last: Int, level: Int) -> List<Text> {
  List.filled_by(last - first + 1, at => "{year}-{(first + at).zero_pad(2)} {level}")
}

pub fn choose_from_new_menu(tab: BrowserTab, item: Str) {
  tab.click("New")
  tab.click(item)
}

// If the study has any work in it, the page then asks whether to replace it.
pub fn open_file(tab: BrowserTab, contents: [u8]) {
  tab.add_file("study.json", "application/json", contents)
  tab.type(css(".top-bar input[type=file]"), "study.json")
  wait(1s)
}

pub fn saved_file(tab: BrowserTab) -> List<u8> {
  tab.click("Save")
  tab.downloads().last()?.body else panic("nothing was downloaded")
}

pub fn add_fragment(tab: BrowserTab, name: Str, figures: Str, revising: Str = "Nothing") {
  tab.click("Paste a fragment")
  tab.type("Name", name)
  tab.type("Figures", figures.replace(", ", "\n"))
  if revising != "Nothing" { tab.type("Revision of", revising) }
  tab.click("Add fragment")
}

pub fn edit_fragment(tab: BrowserTab, name: Str, figures: Str) {
  tab.click("Edit {name}")
  tab.type("Figures", figures.replace(", ", "\n"))
  tab.click("Save changes")
}

pub fn make_revision(tab: BrowserTab, name: Str, original: Str) {
  tab.click("Edit {name}")
  tab.type("Revision of", original)
  tab.click("Save changes")
}

pub fn link_across(tab: BrowserTab, year: Str, percent: Str) {
  tab.click("Link across the break at {year}")
  tab.type("Change in percent", percent)
  tab.click("Link them")
}

// Fills in the form at the study's one break, and leaves it open.
pub fn begin_same_base_link(tab: BrowserTab) {
  tab.click("Supply a link")
  tab.click("They have the same base")
}

pub fn link_by_same_base(tab: BrowserTab) {
  begin_same_base_link(tab)
  tab.click("Link them")
}

// `button` is where "Choose periods" is.
pub fn choose_periods(tab: BrowserTab, button: Str, periods: [Str], reason: Str = "") {
  tab.click(css("{button} button", text: "Choose periods"))
  tab.click("Untick all")
  for it in periods { tab.click(role(:checkbox, it)) }
  tab.type("Reason", reason)
  tab.click("Match on these")
}

pub fn headline_of(tab: BrowserTab) -> Text { tab.texts(css(".headline h2")).join("") }

pub fn fragment_names(tab: BrowserTab) -> List<Text> { tab.texts(css(".fragments strong")) }

pub fn listed_as_unused(tab: BrowserTab) -> List<Text> {
  tab.texts(css(".unused-overlaps li > span"))
}

// The cells that are drawn in one column, counting from 1, of the table that `selector` finds.
pub fn column(tab: BrowserTab, selector: Str, number: Int) -> List<Text> {
  tab.texts(css("{selector} tbody tr > :nth-child({number})"))
}

// These columns of the CSV, with a line for each period.
pub fn downloaded(tab: BrowserTab, columns: [Str]) -> List<Text> {
  tab.click("Download CSV")
  file = tab.downloads().last() else panic("nothing was downloaded")
  rows = csv.rows(file.text().replace("\u{feff}", ""), ',')
  positions = columns.map(name => rows[0].find(name) else panic("no column is headed {name}"))
  rows[1..].map(row => positions.map(position => row[position]).join("|"))
}

pub fn copied_note(tab: BrowserTab) -> Text {
  tab.click(role(:tab, "Method note"))
  tab.click("Copy the note")
  tab.click(role(:tab, "Seams"))
  tab.copied() else ""
}
