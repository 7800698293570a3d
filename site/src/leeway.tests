import ./helpers { at, inputs_of, pick_of }
import ./link { Link }
import ./percentage
import ./series { Choices, Inputs, build }

fn leeway_of(inputs: Inputs, choices: Choices = Choices {}) -> Leeway? {
  series = build(inputs, choices)
  overlap_by_overlap(series, try trend.headline(series, none))
}

fn total(outcome: Outcome) -> Text { percentage.exact_signed(outcome.trend) }

// Each row that's shown, and then all together.
fn rows(inputs: Inputs, choices: Choices = Choices {}) -> List<Text> {
  found = leeway_of(inputs, choices) else return []
  found.shown.map(row => {
    ends = [row.lowest, row.highest].map(it => "{total(it.outcome)} {it.period.label()}")
    "{row.earlier}-{row.later} {ends.join(" ")}"
  }) + ["{total(found.lowest)} {total(found.highest)}"]
}

test "of periods that give one total, the earliest is named" {
  inputs = inputs_of([
    "2000 1, 2001 1, 2002 1, 2003 2, 2004 3, 2005 1",
    "2001 3, 2002 2, 2003 8, 2004 6, 2005 4, 2006 8",
  ])
  expect rows(inputs) == ["0-1 +100.0% 2003 +300.0% 2002", "+100.0% +300.0%"]
}

test "an overlap is left out if its periods agree, or if it's off the way between the two ends" {
  expect rows(inputs_of(["2000 1, 2001 2, 2002 4", "2001 3, 2002 6, 2003 7"])).is_empty()
  expect rows(inputs_of(["2001 1, 2002 2", "2000 1, 2001 3, 2002 4, 2003 7"])).is_empty()
  expect rows(inputs_of(["1990 1, 1991 2", "1990 1, 1991 3", "2000 1, 2001 3, 2002 4"])).is_empty()
}

test "an overlap beyond one of her own links still counts" {
  link = Link { earlier: 1, from: at("1990"), later: 2, to: at("2000"), jump: :factor(2), note: "" }

  inputs = inputs_of(["1990 1", "2000 1, 2001 1, 2002 1", "2001 1, 2002 2, 2003 8"])
  expect rows(Inputs { ..inputs, links: [link] })
    == ["1-2 +100.0% 2002 +300.0% 2001", "+100.0% +300.0%"]
}

test "an overlap inside an end of the headline moves just its fragment's months" {
  patched = inputs_of([
    "2009-12 10, 2010-01 10, 2010-02 10, 2010-03 10, 2010-04 10, 2010-05 10",
    "2010-02 10, 2010-03 40, 2010-06 40",
  ])

  // The first fragment has Q1, April and May, and the second supplies June.
  expect rows(patched) == ["0-1 0.0% Mar 2010 +100.0% Feb 2010", "0.0% +100.0%"]
}

// Each release shares two years with the next, which is higher in the second by one of `rises`.
fn releases(rises: [Str]) -> Inputs {
  texts = List.filled_by(rises.size + 1, at => {
    (year, rise) = (2000 + 2 * at, if at == 0 { "100" } else { rises[at - 1] })
    "{year} 100, {year + 1} {rise}, {year + 2} 100, {year + 3} 100"
  })

  inputs_of(texts.map(text => text[..]))
}

test "the widest ten are shown, equal ones in order, and all together takes in the rest" {
  rises: List<Str> = [
    "101", "110", "101", "120", "101", "101", "101", "101", "101", "101", "101", "101",
  ]
  inputs = Inputs { ..releases(rises), picks: [pick_of(12, 13, ["2024", "2025"])] }
  found = leeway_of(inputs) else panic("it has rows")
  expect found.shown.map(it => it.earlier) == [3, 1, 0, 2, 4, 5, 6, 7, 8, 9] and found.more == 2

  // That's 1 over 1.1 × 1.2 × 1.01¹⁰.
  expect (total(found.lowest), total(found.highest)) == ("−31.4%", "0.0%")
  expect found.lowest.picks.size == 12
}

test "rows are put in order before they're rounded" {
  expect leeway_of(releases(["110", "110.000001"]))?.shown.map(it => it.earlier) == [1, 0]
}

test "her reason is only kept for the very periods that she gave it for" {
  picks = [Pick { ..pick_of(1, 2, ["2002"]), reason: "Audited" }]
  found = leeway_of(Inputs { ..releases(["110"]), picks }) else panic("it has a row")
  expect found.highest.picks == picks and found.lowest.picks == [pick_of(1, 2, ["2003"])]
}
