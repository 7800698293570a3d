fn label(text: Str) -> Text? { read_period(text)?.label() }

test "a month is read in each of its usual spellings" {
  for text in [
    "2019-03", "2019/3", "2019M03", "2019 MAR", "Mar 2019", "March 2019", "Mar. 2019", "mar-2019",
    "03/2019", "2019-03-31", " 2019-M3 ",
  ] {
    expect label(text) == "Mar 2019"
  }
}

test "a quarter is read in each of its usual spellings" {
  for text in ["2019Q2", "2019-Q2", "2019 q2", "Q2 2019", "Q2/2019", "2Q2019"] {
    expect label(text) == "2019 Q2"
  }
}

test "what is unclear or impossible isn't a period" {
  for text in [
    "", "2019-13", "2019-00", "2019 Q5", "2019 Q0", "Mar-19", "2019 12", "201903", "Ma 2019",
    "1799", "2200", "2019-02-30", "2019/20", "103.4", "é2019", "2019é",
  ] {
    expect label(text) is none
  }
}

test "a period reads back from its label and from its code" (
  month: period.Month,
  interval: Interval,
) {
  written = Period.containing(month, interval)
  expect read_period(written.label()) == written
  expect read_period(written.code()) == written
}
