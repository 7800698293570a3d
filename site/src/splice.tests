import ./helpers { at, strand_of }
import ./joins { candidates }

// Each point as its period, its value, its sources, and a star if it's incomplete.
fn spliced(texts: [Str], interval: Interval = :quarter, keep: Keep = :later) -> List<Text> {
  strands = List.filled_by(texts.size, index => strand_of(index + 1, texts[index]))
  joined = joining.join_in_order(strands.size, candidates(strands, [], :whole))
  splice(strands, joined, interval, keep).map(point => {
    sources = point.sources().map(id => "{id}").join("+")
    "{point.period.code()} {point.value.to_fixed(1)} {sources}{if point.is_complete() { "" } else { "*" }}"
  })
}

test "no strands give no points" { expect spliced([]).is_empty() }

test "months are averaged, and a quarter that lacks one is marked" {
  expect spliced(["2019-01 10, 2019-02 20, 2019-03 60, 2019-04 10, 2019-06 30, 2019-10 5"])
    == ["2019-Q1 30.0 1", "2019-Q2 20.0 1*", "2019-Q4 5.0 1*"]
}

test "a period in an overlap appears once, from the fragment that's kept" {
  texts = ["2009 100, 2010 200, 2011 300", "2010 110, 2011 140, 2012 160"]
  expect spliced(texts, :year) == ["2009 50.0 1", "2010 110.0 2", "2011 140.0 2", "2012 160.0 2"]
  expect spliced(texts, :year, :earlier)
    == ["2009 50.0 1", "2010 100.0 1", "2011 150.0 1", "2012 160.0 2"]
}

test "a complete quarter wins over part of one, whichever fragment is kept" {
  texts = ["2019Q1 50, 2019Q2 50", "2019-03 7, 2019-04 100, 2019-05 100, 2019-06 100"]
  expect spliced(texts) == ["2019-Q1 100.0 1", "2019-Q2 100.0 2"]
}

test "two joined fragments make up a quarter between them, and both are named" {
  expect spliced(["2019-01 160, 2019-02 200", "2019-02 100, 2019-03 150"]) == ["2019-Q1 110.0 1+2"]
}

test "a year that two fragments make up wins over part of one, whichever fragment is kept" {
  texts = [
    "2019Q1 10, 2019Q2 10, 2019Q3 10",
    "2019-01 1, 2019-02 1, 2019-03 1, 2019-04 1, 2019-05 1, 2019-06 1, 2019-07 1, 2019-08 1",
    "2019-08 2, 2019-09 2, 2019-10 6, 2019-11 6, 2019-12 6",
  ]
  expect spliced(texts, :year, each(Keep.later, Keep.earlier)) == ["2019 3.0 2+3"]
}

test "two separate fragments are never averaged into one quarter" {
  expect spliced(["2018-12 1, 2019-01 160, 2019-02 200", "2019-03 100, 2019-04 2"])
    == ["2018-Q4 1.0 1*", "2019-Q1 180.0 1*", "2019-Q2 2.0 2*"]
}

test "a quarter's figure stands for all three of its months, and never just the missing ones" {
  texts = [
    "2019Q1 20, 2019Q2 50",
    "2019-03 999, 2019-04 100, 2019-05 100, 2019-06 100, 2019-07 100, 2019-08 100, 2019-09 100",
  ]
  expect spliced(texts, :year) == ["2019 80.0 1+2*"]
}

// These agree on average over Q2 and Q3, and each has three quarters of 2019.
const monthly: Str = "2019-01 4, 2019-02 4, 2019-03 4, 2019-04 8, 2019-05 8, 2019-06 8, 2019-07 8, 2019-08 8, 2019-09 8"
const quarterly: Str = "2019Q2 6, 2019Q3 10, 2019Q4 20"

test "months hand over to quarters, and the interval that leads keeps the quarters that both have" {
  strands = [strand_of(1, monthly), strand_of(2, quarterly)]
  joined = joining.join_in_order(2, candidates(strands, [], :whole))
  for (keep, sources) in [(Keep.later, "111222222222"), (Keep.earlier, "111111111222")] {
    year = splice(strands, joined, :year, keep)[0]
    expect year.parts.map(part => "{part.reading.source}").join("") == sources
    expect year.value.to_fixed(1) == "10.0"
  }
}

test "months fill in a quarter that has no figure, even if there are only two" {
  texts = ["2018-10 1, 2018-11 1, 2018-12 1, 2019-10 5, 2019-12 5", "2018Q4 1, 2019Q1 10"]
  expect spliced(texts, :year)[1] == "2019 8.0 2+1*"
}

test "of separate pieces, one with more months in all wins, and then one with more at one interval" {
  others = [
    "2018Q4 1, 2019Q1 1",
    "2017-01 9, 2019-01 9, 2019-02 9",
    "2017-01 9, 2019-04 9, 2019-05 9",
  ]
  keep = each(Keep.later, Keep.earlier)
  tied = "2018-10 1, 2018-11 1, 2018-12 1, 2019-12 1"
  expect spliced([others[0], others[1], others[2], tied], :year, keep)[2] == "2019 9.0 2+3*"
  expect spliced([others[0], others[1], others[2], "{tied}, 2019-11 1"], :year, keep)[2]
    == "2019 1.0 1+4*"
}
