// Totals and changes on a year earlier that are exactly halfway, wherever they're shown.
import test_tabs { css, role }
import ./helpers { column, copied_note, downloaded, headline_of, open_saved, study_of }

with test_tabs

test "a half goes away from zero, in the headline, the note and the table" {
  set_time_limit(120s)
  (from, to, moved, shown, written) = each(
    ("80", "81", "rose 1.3%", "+1.3%", "1.250000"),
    ("80", "79", "fell 1.3%", "−1.3%", "-1.250000"),
    ("200", "204.5", "rose 2.3%", "+2.3%", "2.250000"),
    ("100", "100.05", "rose 0.1%", "+0.1%", "0.050000"),
    ("100", "101.249999", "rose 1.2%", "+1.2%", "1.249999"),
    // The CSV's own rounding isn't rounded again.
    ("1000", "1012.499999", "rose 1.2%", "+1.2%", "1.250000"),
  )
  tab = open_saved(study_of(["2018 {from}, 2019 {to}"]))
  expect headline_of(tab) == "Prices {moved} from 2018 to 2019"
  expect copied_note(tab).contains("Prices {moved} from 2018 to 2019")
  expect downloaded(tab, ["change_on_year"]) == ["", written]
  tab.click(role(:tab, "The series"))
  expect column(tab, ".series-table", 3) == ["", shown]
}

test "a half goes away from zero in the other choices, overlap by overlap, and their ranges" {
  tab = open_saved(study_of(["2017 80, 2018 80, 2019 80", "2018 80, 2019 100, 2020 81"]))
  ranges = [
    "Other joining choices give totals from −19.0% to +1.3%.",
    "Matching each overlap on one period gives −19.0% to +1.3%.",
  ]
  note = copied_note(tab)
  for it in ranges {
    expect tab.has_text(css(".headline"), it) and note.contains(it)
  }

  expect note.contains("“A” with “B”: from −19.0% (2019) to +1.3% (2018).")
  tab.click(role(:tab, "Other choices"))
  expect column(tab, ".alternatives", 4)
    == ["−10.0%", "−10.0%", "+1.3%", "+1.3%", "−19.0%", "−19.0%"]
  expect tab.texts(css(".leeway .total > span"))
    == ["−19.0% (2019)", "+1.3% (2018)", "−19.0%", "+1.3%"]
}
