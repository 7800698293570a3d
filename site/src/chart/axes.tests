import ../helpers { at }

fn labels(low: F64, high: F64) -> List<Text> { Scale { low, high }.ticks().map(tick => tick.label) }

test "a timeline covers whole years, and a period is drawn at its middle" {
  timeline = Timeline.of_years(at("2001Q3"), at("2002-02"))
  expect timeline.middle(at("2002Q1")) == 56.25
  expect timeline.years() == [2001, 2002]
  expect Timeline.of_years(at("2001"), at("2025")).years() == [2005, 2010, 2015, 2020, 2025]
  expect Timeline.of_years(at("1971"), at("2020")).years() == [1980, 1990, 2000, 2010]
}

test "each doubling takes the same height" {
  scale = Scale { low: 50.0, high: 200.0 }
  expect [200.0, 100.0, 50.0].map(value => scale.y(value).round()) == [0.0, 50.0, 100.0]
}

test "ticks are round numbers, however narrow or wide the range" {
  expect labels(95.0, 230.0) == ["100", "120", "140", "160", "180", "200", "220"]
  expect labels(99.75, 100.35) == ["99.8", "99.9", "100", "100.1", "100.2", "100.3"]
  expect labels(99.6, 101.1)[..3] == ["99.75", "100", "100.25"]
  expect labels(80.0, 1500.0) == ["100", "200", "500", "1000"]
  expect labels(0.5, 20_000.0) == ["1", "10", "100", "1000", "10000"]
}

test "a line stops at a hole" {
  spots = [some(Spot { x: 1.0, y: 2.0 }), Spot { x: 3.0, y: 4.0 }, none, Spot { x: 5.0, y: 6.0 }]
  expect path_through(spots) == "M1.00 2.00h0L3.00 4.00M5.00 6.00h0"
}
