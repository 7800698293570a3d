test "a line is split however its source separates cells" {
  for line in ["2019 Q1\t103,4", "2019 Q1;103,4", "2019 Q1   103,4", `"2019 Q1","103,4"`] {
    expect split_line(line) == ["2019 Q1", "103,4"]
  }

  expect split_line("2019-03, 103.4") == ["2019-03", "103.4"]
  expect split_line("2019 12,5") == ["2019", "12,5"]
}

test "a figure may have either decimal mark, thousands and a flag" {
  for text in ["1234.5", "1234,5", "1,234.5", "1.234,50", "1234.5p", "1234.5 (R)", "1234.5*"] {
    expect read_cell(text) == :figure(1_234_500_000, false)
  }
}

test "a single dot is a decimal point, even before three digits" {
  expect read_cell("1.002") == :figure(1_002_000, false)
}

test "a figure is rounded to six places, and says so" {
  expect read_cell("100.0000005") == :figure(100_000_001, true)
  expect read_cell("100.00000049") == :figure(100_000_000, true)
  expect read_cell("100.000001000") == :figure(100_000_001, false)
}

test "what could be misread is refused" {
  expect read_cell("1,234") == :two_ways_to_read
  for text in ["0", "-3.5", "0.0000001", "1000000001", "99999999999999999999"] {
    expect read_cell(text) == :out_of_range
  }

  for text in ["abc", "1.2.3", "10,3.4", "3%", "1e5", "p", "+4", "1 2", "١٠٠"] {
    expect read_cell(text) == :not_a_number
  }
}

test "any level reads back from its digits" (level: Level) {
  expect read_cell("{level / 1_000_000}.{(level % 1_000_000).zero_pad(6)}") == :figure(level, false)
}
