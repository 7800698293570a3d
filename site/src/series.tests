import ./helpers { at, figures_of, inputs_of }

fn values(series: Series) -> List<Text> {
  series.points.map(point => series.value_of(point)?.to_fixed(1) else "?")
}

fn base_labels(series: Series) -> List<Text> { series.bases.values().map(it => it.period.label()) }

test "fragments are chained in order of time, however they were pasted" {
  series =
    build(inputs_of(["2012 100, 2013 110", "2010 80, 2011 100", "2011 50, 2012 60"]), Choices {})
  expect series.interval == :year
  expect values(series) == ["100.0", "125.0", "150.0", "165.0"]
  expect series.factor_of(0)?.to_fixed(2) == "1.25" and series.factor_of(2)?.to_fixed(2) == "1.50"
}

test "the base is the year that's asked for, or else the first complete period" {
  inputs = inputs_of([
    "2018-12 1, 2019-01 40, 2019-02 40, 2019-03 40",
    "2019Q1 20, 2019Q2 20, 2019Q3 30, 2019Q4 30",
  ])
  expect values(build(inputs, Choices { base_year: 2019 }))
    == ["2.0", "80.0", "80.0", "120.0", "120.0"]
  for base_year in [none, some(2018), some(1990)] {
    expect base_labels(build(inputs, Choices { base_year })) == ["2019 Q1"]
  }
}

test "separate fragments each have their own base" {
  series = build(inputs_of(["2001 5, 2002 6", "2010 80, 2011 100"]), Choices { base_year: 2011 })
  expect values(series) == ["100.0", "120.0", "80.0", "100.0"]
  expect base_labels(series) == ["2001", "2011"]
}

test "a period with no inflation figure has no real value, and isn't the base" {
  inputs = Inputs {
    ..inputs_of(["2009 1, 2010 100, 2011 150, 2012 1"]),
    prices: figures_of("2010 80, 2011 100"),
  }

  series = build(inputs, Choices { is_real: true })
  expect values(series) == ["?", "100.0", "120.0", "?"]
  expect series.points[2].value.to_fixed(1) == "150.0"
}

test "an incomplete quarter is deflated over just the months that it has" {
  inputs = Inputs {
    ..inputs_of(["2019-01 10, 2019-02 10, 2019-03 10, 2019-04 30"]),
    prices: figures_of("2019-01 1, 2019-02 2, 2019-03 3, 2019-04 4, 2019-05 99"),
  }

  expect values(build(inputs, Choices { is_real: true })) == ["100.0", "150.0"]
}

test "yearly inflation makes the real series yearly, and leaves the other alone" {
  inputs = Inputs { ..inputs_of(["2019-01 10"]), prices: figures_of("2019 100") }
  expect build(inputs, Choices { interval: :month, is_real: true }).interval == :year
  expect build(inputs, Choices { interval: :month }).interval == :month
}
