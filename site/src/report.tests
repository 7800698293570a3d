import ./leeway { overlap_by_overlap }
import ./pick { Pick }
import ./series { Choices, Inputs, build }
import ./sources { families_of, read_sources }
import ./study { Details, Inflation }
import ./helpers { at, figures_of, inputs_for, pick_of }

fn small_study() -> (Series, Study) {
  var study = Study()
  study.add(Details { name: "=Old", text: "2018 Q1 7" })
  study.add(Details {
    name: "Bulletin, vol. 2",
    text: "2019-01 160\n2019-02 200",
    published: at("2019-03"),
  })

  study.add(Details { name: "Survey", text: "2019-02 100\n2019-03 120\n2019-04 150" })
  study.inflation = Inflation { name: "CPI", text: "" }
  inputs = Inputs {
    families: families_of(read_sources(study.fragments)),
    prices: figures_of("2019Q1 50, 2019Q2 60"),
  }

  (build(inputs, Choices { is_real: true }), study)
}

test "the CSV has each period once, with its sources, its piece and any seam" {
  (series, study) = small_study()
  expect csv.rows(series_csv(series, study), ',').map(row => row.join("|")) == [
    "period|index|index_after_inflation|piece|base|coverage|sources|seams|change_on_year|change_on_year_after_inflation",
    "2018-Q1|100.000000||1|2018 Q1 = 100|complete|'=Old|||",
    "2019-Q1|100.000000|100.000000|2|2019 Q1 = 100|complete|Bulletin, vol. 2; Survey|1: Break; 2: Overlap||",
    "2019-Q2|150.000000|125.000000|2|2019 Q1 = 100|incomplete: lacks May and Jun|Survey|||",
  ]
}

// The last cell of the CSV, for a series of two years.
fn change_written(before: Str, after: Str) -> Text {
  var study = Study()
  study.add(Details { name: "A", text: "2019 {before}\n2020 {after}" })
  csv.rows(series_csv(build(inputs_for(study), Choices {}), study), ',')[2].last() else ""
}

test change_written {
  "100", "110"               => "10.000000"
  "104", "98.8"              => "-5.000000"
  "7", "7"                   => "0.000000"
  // What rounds to zero has no sign, and a half goes away from zero, where a float might not.
  "200.000001", "200"        => "0.000000"
  "200.000001", "200.000002" => "0.000000"
  "200", "199.999999"        => "-0.000001"
  "200", "200.000001"        => "0.000001"
  // The largest and smallest figures that can be pasted.
  "0.000001", "1000000000"   => "99999999999999900.000000"
  "1000000000", "0.000001"   => "-100.000000"
}

test "the note has what someone would need to make the series again" {
  (series, study) = small_study()
  lines = as_text("Cement", method_note(series, study, none, [], none)).lines()
  expect lines[..3] == ["Cement", "", "Sources"]
  expect lines.has(
    "- Bulletin, vol. 2, published Mar 2019: monthly, Jan 2019 to Feb 2019. Multiplied by 0.5000 in all."
  )
  expect lines.has("- For 2019 Q1 to 2019 Q2, 2019 Q1 = 100.")
  expect lines.any(
    line => line.ends_with("in Feb 2019. That’s the only month they share, so nothing checks it.")
  )
  expect lines.any(
    line => line.starts_with(
      "- Values are divided by “CPI”, over the same months. 1 quarter is not covered"
    )
  )
  expect lines.last() == "- 2019 Q2: lacks May and Jun."
}

// Each report is joined to the next through one year. The first shares a year with each of the
// rest.
fn unused_in_note(count: Int) -> List<Text> {
  var study = Study()
  years = List.filled_by(count, at => "{1901 + at} {101 + at}")
  study.add(Details { name: "First", text: (years + ["2000 100"]).join("\n") })
  study.add(Details { name: "Second", text: "2000 100\n2001 100" })
  for at in 1..=count {
    study.add(Details { name: "R{at}", text: "{1900 + at} 100\n{2000 + at} 100\n{2001 + at} 100" })
  }

  sections = method_note(build(inputs_for(study), Choices {}), study, none, [], none)
  sections.first_where(it => it.title == "Overlaps that weren't used")?.lines else []
}

test "the note has the ten widest overlaps that weren't used, and counts the rest" {
  expect unused_in_note(10).size == 10
  expect unused_in_note(11)[10..] == ["There is 1 more."]
  lines = unused_in_note(13)
  expect lines[0] == "“First” with “R13”: 1 year, 1913, with a widest gap of 13.0%."
  expect lines[9..]
    == ["“First” with “R4”: 1 year, 1904, with a widest gap of 4.0%.", "There are 3 more."]
}

fn note_with(picks: [Pick]) -> Text {
  var study = Study()
  study.add(Details { name: "A", text: "2001 1\n2002 1\n2003 1\n2005 1\n2006 1\n2007 1" })
  study.add(Details { name: "B", text: "2001 1\n2002 2\n2003 3\n2005 4\n2006 5\n2007 6\n2008 7" })
  study.add(Details { name: "C", text: "2008 14" })
  study.pick_periods(picks)
  as_text("", method_note(build(inputs_for(study), Choices {}), study, none, [], none))
}

test "the note names just the periods used, and only joins those that run on" {
  pick = Pick { ..pick_of(1, 2, ["2000", "2002", "2003", "2005", "2007"]), reason: "A strike" }
  expect note_with([pick]).contains(
    "“A” is multiplied by 3.7500 to match over 2002 to 2003, 2005 and 2007, which you chose. Across their 6 shared years, the two drift apart by up to 500.0%. Reason: A strike\n"
  )
}

test "the note's method says where her own periods take its place" {
  (first, second) = (pick_of(1, 2, ["2002"]), pick_of(2, 3, ["2008"]))
  expect note_with([]).contains("matched on the whole overlap, and")
  expect note_with([first]).contains("the whole overlap, except where you chose the periods, and")
  expect note_with([first, second]).contains("matched on the periods that you chose, and")
}

test "the note has the ten widest overlaps, a count of the rest, and all of them together" {
  var study = Study()
  for at in 0..=12 {
    year = 2000 + 2 * at
    text = "{year} 100\n{year + 1} {100 + at}\n{year + 2} 100\n{year + 3} 100"
    study.add(Details { name: "R{at}", text })
  }

  series = build(inputs_for(study), Choices {})
  measured = trend.headline(series, none) else panic("it has a trend")
  sections = method_note(series, study, measured, [], overlap_by_overlap(series, measured))
  lines = sections.first_where(it => it.title == "Overlap by overlap")?.lines else []
  expect lines[0] == "“R11” with “R12”: from −35.4% (2025) to −27.7% (2024)."
  expect lines[10..] == [
    "There are 2 more. “All together” takes in every one.",
    "All together: from −52.7% to 0.0%.",
  ]
}

type Tenths = Int where -990 <= it <= 30_000

// The change is `tenths` of a percent and a half more, and then a millionth of a point either way.
test "each total in the note is rounded from its exact value, with a half going away from zero" (
  tenths: Tenths,
) {
  nudge = each(-1, 0, 1)
  level = 100_000_000 + tenths * 100_000 + 50_000 + nudge
  var study = Study()
  study.add(Details { name: "A", text: "2017 100\n2018 100\n2019 100" })
  study.add(Details {
    name: "B",
    text: "2018 100\n2019 200\n2020 {level / 1_000_000}.{(level % 1_000_000).zero_pad(6)}",
  })

  (inputs, choices) = (inputs_for(study), Choices { method: :first })
  series = build(inputs, choices)
  measured = trend.headline(series, none) else panic("it has a trend")
  rows = comparison.alternatives(inputs, choices, series, measured)
  leeway = overlap_by_overlap(series, measured)
  note = as_text("", method_note(series, study, measured, rows, leeway))

  rounded = if nudge > 0 or (nudge == 0 and tenths >= 0) { tenths + 1 } else { tenths }
  amount = "{rounded.abs() / 10}.{rounded.abs() % 10}%"
  (moved, total) = match rounded {
    0 => ("ended level", amount)
    1.. => ("rose {amount}", "+{amount}")
    else => ("fell {amount}", "−{amount}")
  }

  expect note.contains("Prices {moved} from 2017 to 2020.")
  expect note.contains(" to {total}.\n- Matching")
  expect note.contains(" to {total}.\n\nSources") and note.contains(" to {total} (2018).")
}
