// Shorthand for tests of pasting.
import ../paste { read_paste }

pub fn lines(text: Str) -> Text { text.replace(" / ", "\n") }

// Each period with its figure in tenths, which is 0 if it has none.
pub fn listed(text: Str) -> List<Text> {
  figures = read_paste(text).figures else return []
  figures.periods().map(it => "{it.label()}: {(figures.level_at(it.start) else 0) / 100_000}")
}

pub fn periods_in(text: Str) -> List<Text> {
  listed(lines(text)).filter(it => not it.ends_with(": 0")).map(it => Text(it.cut(':').0))
}

pub fn problem_lines(text: Str) -> List<Size> {
  paste = read_paste(text)
  expect paste.figures is none
  paste.problems.map(problem => problem.line)
}
