// The figures that the page tests expect of the example were worked out apart from this program.
import test_tabs { BrowserTab, css, open_tab, role, wait }
import ./views/helpers {
  add_fragment, choose_from_new_menu, headline_of, open_empty_study, open_file, saved_file,
}

with test_tabs

test "a first visit shows the example's trend" {
  tab = open_tab("/")
  expect headline_of(tab) == "Prices rose 120.8% from 2005 Q1 to 2024 Q4"
  expect tab.is_visible(
    "That’s +4.09% a year. Other joining choices give totals from +116.6% to +121.4%."
  )
}

test "a saved study that can't be read isn't passed off as the example" {
  tab = open_tab("/")
  tab.store(:local, "study", "\{")
  tab.reload()
  expect tab.has_text(css("main"), "couldn’t be read")
}

fn change_shown(tab: BrowserTab) -> Text { tab.texts(css(".headline strong")).join("") }

test "an analyst starts her own study, and downloads its series" {
  tab = open_tab("/")
  tab.click("Start your own")
  expect tab.is_visible("Paste the first fragment") and tab.is_disabled("Download CSV")
  add_fragment(tab, "New", "2019-02 100")
  expect tab.is_visible("There’s no trend to measure yet")
  add_fragment(tab, "Old", "2019-01 160\n2019-02 200")
  tab.click("Monthly")
  expect change_shown(tab) == "rose 25.0%"
  tab.type("Title of the study", "Cement")
  tab.click("Download CSV")
  file = tab.downloads()[0]
  expect file.name == "Cement.csv"
  expect file.text().replace("\"", "").lines()[1..] == [
    "2019-01,100.000000,1,Jan 2019 = 100,complete,Old,,",
    "2019-02,125.000000,1,Jan 2019 = 100,complete,New,1: Overlap,",
  ]
}

test "README.md's two fragments give the headline and the CSV that it shows" {
  tab = open_empty_study()
  add_fragment(tab, "Old report", "2018 120, 2019 123, 2020 125")
  add_fragment(tab, "New report", "2020 100, 2021 104, 2022 110.4")
  expect tab.has_text(css("#seam-1"), "“Old report” is multiplied by 0.8000 to match in 2020.")
  expect headline_of(tab) == "Prices rose 15.0% from 2018 to 2022"
  tab.click("Download CSV")
  expect tab.downloads()[0].text().replace("\u{feff}", "").lines() == [
    `period,index,piece,base,coverage,sources,seams,change_on_year`,
    `2018,100.000000,1,"2018 = 100","complete","Old report","",""`,
    `2019,102.500000,1,"2018 = 100","complete","Old report","","2.500000"`,
    `2020,104.166667,1,"2018 = 100","complete","New report","1: Overlap","1.626016"`,
    `2021,108.333333,1,"2018 = 100","complete","New report","","4.000000"`,
    `2022,115.000000,1,"2018 = 100","complete","New report","","6.153846"`,
  ]
}

test "Undo and Redo step through changes, by their buttons or their keys" {
  tab = open_tab("/")
  tab.click("Quarterly")
  expect tab.is_disabled("Undo")
  tab.click("Remove Late-returns revision")
  tab.click("Yearly")
  tab.click("Undo")
  expect change_shown(tab) == "rose 116.9%"
  tab.press("ctrl+z")
  expect change_shown(tab) == "rose 120.8%" and tab.is_disabled("Undo")
  tab.press("ctrl+shift+z")
  tab.reload()
  expect change_shown(tab) == "rose 116.9%"
}

test "a change in another tab shows here, and can't be undone from here" {
  (tab, other) = (open_tab("/"), open_tab("/"))
  tab.click("First published")
  other.type("Match on", "First shared period")
  wait(1s)
  expect change_shown(tab) == "rose 117.3%" and tab.is_disabled("Undo")
}

test "work is only replaced after a question, and comes back from its file" {
  tab = open_tab("/")
  tab.click("First published")
  file = saved_file(tab)
  choose_from_new_menu(tab, "An empty study")
  tab.click("Cancel")
  expect change_shown(tab) == "rose 116.9%"
  choose_from_new_menu(tab, "An empty study")
  tab.click("Replace")
  open_file(tab, file)
  expect change_shown(tab) == "rose 116.9%"
}

const old_file: Str = `
  {"title":"Old file","next_id":4,"choices":{},"fragments":[
  {"id":1,"color":1,"details":{"name":"A","text":"2008 100\n2009 110\n2010 120"}},
  {"id":2,"color":2,"details":{"name":"B","text":"2009 50\n2010 60\n2011 66"}},
  {"id":3,"color":3,"details":{"name":"C","text":"2013 99"}}],
  "bridges":[{"earlier":2,"from":{"interval":"year","start":24132},"later":3,
  "to":{"interval":"year","start":24156},"jump":{"factor":1.25},"note":"Gazette"}],
  "picks":[{"one":1,"other":2,"periods":[{"interval":"year","start":24120}],"reason":"Audited"}]}
  `

test "an old file's link and chosen period apply, and are saved under the same names" {
  tab = open_tab("/")
  open_file(tab, old_file.bytes)
  expect headline_of(tab) == "Prices rose 58.4% from 2008 to 2013"
  expect tab.has_text(
    css("#seam-1"),
    "“A” is multiplied by 0.5000 to match in 2010, which you chose.",
  )
  expect tab.has_text(css("#seam-1"), "Reason: Audited")
  expect tab.is_visible("Your link from “B” to “C”: the linking factor is 1.25.")
  tab.click("Save")
  saved = tab.downloads()[0].text().words().list().join("")
  expect saved.contains(
    `"bridges":[{"earlier":2,"from":{"interval":"year","start":24132},"later":3,"to":{"interval":"year","start":24156},"jump":{"factor":1.250000},"note":"Gazette"}]`
  )
  expect saved.contains(
    `"picks":[{"one":1,"other":2,"periods":[{"interval":"year","start":24120}],"reason":"Audited"}]`
  )
}

test "a file that isn't a study changes nothing" {
  tab = open_tab("/")
  open_file(tab, "\{}".bytes)
  expect tab.screen().contains("That isn’t a saved study.") and change_shown(tab) == "rose 120.8%"
}

test "no tab overflows a phone's screen" {
  tab = open_tab("/")
  tab.resize(360, 740)
  for name in ["Seams", "Other choices", "The series", "Method note"] {
    tab.click(role(:tab, name))
    expect not tab.overflows_horizontally(css("html"))
  }
}

test "clicking and typing at random breaks nothing" {
  set_time_limit(120s)
  open_tab("/").run_random_steps(80)
}
