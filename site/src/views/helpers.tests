// Steps for page tests, in which figures are written as in "2019Q1 100, 2019Q2 101.5".
import csv
import test_tabs { BrowserTab, css, open_tab }

pub fn open_empty_study() -> BrowserTab {
  tab = open_tab("/")
  tab.click("Start your own")
  tab
}

pub fn add_fragment(tab: BrowserTab, name: Str, figures: Str, revising: Str = "Nothing") {
  tab.click("Paste a fragment")
  tab.type("Name", name)
  tab.type("Figures", figures.replace(", ", "\n"))
  if revising != "Nothing" { tab.type("Revision of", revising) }
  tab.click("Add fragment")
}

pub fn headline_of(tab: BrowserTab) -> Text { tab.texts(css(".headline h2")).join("") }

// These columns of the CSV, with a line for each period.
pub fn downloaded(tab: BrowserTab, columns: [Str]) -> List<Text> {
  tab.click("Download CSV")
  file = tab.downloads().last() else panic("nothing was downloaded")
  rows = csv.rows(file.text().replace("\u{feff}", ""), ',')
  positions = columns.map(name => rows[0].find(name) else panic("no column is headed {name}"))
  rows[1..].map(row => positions.map(position => row[position]).join("|"))
}
