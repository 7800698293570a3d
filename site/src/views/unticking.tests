// What the page shows when an original is unticked, and its revisions aren't.
import json
import test_tabs { BrowserTab, css }
import ../study { Details, Study }
import ./helpers { add_fragment, downloaded, headline_of, link_across, open_empty_study, open_file }

with test_tabs

// O is 100 in each year from 2009 to 2015, and is unticked. R1 and R2 are its revisions.
fn revised(first: Str = "2009 100", second: Str = "2015 50") -> BrowserTab {
  tab = open_empty_study()
  add_fragment(tab, "O", List.filled_by(7, year => "{2009 + year} 100").join(", "))
  add_fragment(tab, "R1", first, revising: "O")
  add_fragment(tab, "R2", second, revising: "O")
  tab.click("Use O")
  tab
}

fn values(tab: BrowserTab) -> List<Text> {
  downloaded(tab, ["index"]).map(value => Text(value.without_trailing_zeros()))
}

test "revisions that share no period are separate while their original is unticked" {
  tab = revised()
  expect downloaded(tab, ["period", "index", "piece"]) == ["2009|100.000000|1", "2015|100.000000|2"]
  expect tab.texts(css(".seam h3")) == ["Break at 2015"]
  expect headline_of(tab) == "There’s no trend to measure yet"
}

test "a link between separated revisions does nothing while they're one fragment, and is kept" {
  tab = revised()
  link_across(tab, "2015", "10")
  expect values(tab) == ["100", "110"] and headline_of(tab) == "Prices rose 10.0% from 2009 to 2015"
  expect tab.count(css(".your-link .warning")) == 0
  tab.click("Use O")
  expect values(tab) == ["100", "100", "100", "100", "100", "100", "50"]
  expect headline_of(tab) == "Prices fell 50.0% from 2009 to 2015"
  expect tab.count(css(".your-link .warning")) == 1
  tab.reload()
  tab.click("Use O")
  expect values(tab) == ["100", "110"]
}

test "revisions that share a period are still editions while their original is unticked" {
  tab = revised(first: "2009 100, 2010 110", second: "2010 112, 2011 120")
  expect values(tab) == ["100", "112", "120"] and downloaded(tab, ["piece"]) == ["1", "1", "1"]
}

test "an original's link follows the revision that has its period, and can be changed there" {
  tab = revised()
  add_fragment(tab, "X", "2020 7")
  tab.click("Use O")
  link_across(tab, "2020", "10")
  tab.click("Use O")
  expect headline_of(tab) == "Prices rose 10.0% from 2015 to 2020"
  expect tab.count(css(".your-link .warning")) == 0
  tab.click("Change the link")
  tab.type("Change in percent", "20")
  tab.click("Link them")
  tab.click("Use O")
  expect tab.count(css(".your-link")) == 1 and values(tab)[6..] == ["50", "60"]
}

test "a revision's link to another fragment still holds once its original is back" {
  tab = revised()
  add_fragment(tab, "X", "2020 7")
  link_across(tab, "2020", "10")
  tab.click("Use O")
  expect values(tab)[6..] == ["50", "55"]
  tab.click("Use R2")
  expect values(tab)[6..] == ["100", "110"] and tab.count(css(".your-link .warning")) == 0
}

test "an opened file's revision that doesn't fit its original is used while that's unticked" {
  var study = Study()
  study.add(Details { name: "O", text: "2001 100" })
  study.add(Details { name: "R", text: "2010 100\n2011 150", revises: 1 })
  tab = open_empty_study()
  open_file(tab, json.encode(study).bytes)
  expect tab.count(css(".fragments .danger")) == 1 and tab.texts(css(".lane-name")) == ["O"]
  tab.click("Use O")
  expect headline_of(tab) == "Prices rose 50.0% from 2010 to 2011"
  expect tab.count(css(".fragments .danger")) == 0 and tab.texts(css(".lane-name")) == ["R"]
}
