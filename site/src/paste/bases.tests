import random
import ../paste { read_paste }
import ./helpers { lines, listed, problem_lines }

test "a change of base between figures is refused at its line" {
  text = lines("2010 = 100 / 2017 120 / 2018 125 / 2019 = 100 / 2019 100 / 2020 103")
  expect problem_lines(text) == [4]
  expect read_paste(text).problems[0].message.contains("Paste each base separately.")
  expect problem_lines(lines("2017 120 / 2018 125 / Index, 2019=100 / 2019 100")) == [3]
}

test "a repeated base is skipped, and so is one below the last figure" {
  text = lines(
    "Index, 2015 = 100 / 2017 104 / Index, 2015 = 100 / 2018 106 / Earlier reports had 2010 = 100"
  )
  expect listed(text) == ["2017: 1040", "2018: 1060"]
  expect read_paste(text).skipped_lines == [1, 3, 5]
}

const bases: List<Text> = [
  "2019 = 100", "Index, 2019=100", "Prices (2015=100)", "Dec 2019 = 100.0", "1982-84=100",
  "Base: 2019 Q1 = 100", "# 2010 = 100", "2010\t=\t100", "Index = 100 in 2005", "100 = 2005",
  "2019 = 1000", `"Index, 2010 = 100",,`, "2019 average =100",
]

const other_notes: List<Text> = [
  "p = provisional",
  "r = revised, at 100 outlets in 2019",
  "n = 100",
  "Outlets in 2019 = 10000",
  "2019: r = revised",
  "Source: 2019 survey",
]

test "figures on either side of a stated base are read together just if it heads them all" (
  seed: u32,
) {
  var rng = random.new(seed)
  is_table = rng.chance(0.5)
  headings: List<Text> = if is_table { ["Year Q1 Q2 Q3 Q4", "2012=100 Q1 Q2 Q3 Q4"] } else { [] }
  stated =
    List.filled_by(2, _ => { bases[rng.below(bases.size)] }) + headings.filter(it => it.has('='))
  var text = headings.first_items(1).list(), figures = List<Int>()
  for year in 2000..2002 + rng.below(8) {
    kind = rng.below(6)
    if kind < 3 { figures.push(text.size) }
    text.push(match kind {
      0..=2 => "{year}{" 104".repeat(if is_table { 4 } else { 1 })}"
      3 => "{year}{" ..".repeat(if is_table { 4 } else { 1 })}"
      4 => other_notes[rng.below(other_notes.size)]
      else => stated[rng.below(stated.size)]
    })

    if rng.chance(0.2) { text.push(stated[rng.below(stated.size)]) }
  }

  (first, last) = (figures.first() else return, figures.last() else return)
  expected = List
    .filled_by(text.size, at => at)
    .filter(at => first < at < last and stated.has(text[at]) and not text[..first].has(text[at]))
  paste = read_paste(text.join("\n"))
  expect paste.problems.map(it => it.line - 1) == expected
  expect (paste.figures is none) == not expected.is_empty()
}
