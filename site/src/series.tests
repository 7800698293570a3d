import ./helpers { at, figures_of, inputs_of }

fn values(series: Series) -> List<Text> {
  series.points.map(point => series.value_of(point)?.to_fixed(1) else "?")
}

fn base_labels(series: Series) -> List<Text> { series.bases.values().map(it => it.period.label()) }

test "fragments are chained in order of time, however they were pasted" {
  series =
    build(inputs_of(["2012 100, 2013 110", "2010 80, 2011 100", "2011 50, 2012 60"]), Choices {})
  expect series.interval == :year
  expect values(series) == ["100.0", "125.0", "150.0", "165.0"]
  expect series.factor_of(0)?.to_fixed(2) == "1.25" and series.factor_of(2)?.to_fixed(2) == "1.50"
}

test "the base is the year that's asked for, or else the first complete period" {
  inputs = inputs_of([
    "2018-12 1, 2019-01 40, 2019-02 40, 2019-03 40",
    "2019Q1 20, 2019Q2 20, 2019Q3 30, 2019Q4 30",
  ])
  expect values(build(inputs, Choices { base_year: 2019 }))
    == ["2.0", "80.0", "80.0", "120.0", "120.0"]
  for base_year in [none, some(2018), some(1990)] {
    expect base_labels(build(inputs, Choices { base_year })) == ["2019 Q1"]
  }
}

test "separate fragments each have their own base" {
  series = build(inputs_of(["2001 5, 2002 6", "2010 80, 2011 100"]), Choices { base_year: 2011 })
  expect values(series) == ["100.0", "120.0", "80.0", "100.0"]
  expect base_labels(series) == ["2001", "2011"]
}

test "a period with no inflation figure has no real value, and isn't the base" {
  inputs = Inputs {
    ..inputs_of(["2009 1, 2010 100, 2011 150, 2012 1"]),
    prices: figures_of("2010 80, 2011 100"),
  }

  series = build(inputs, Choices { is_real: true })
  expect values(series) == ["?", "100.0", "120.0", "?"]
  expect series.points[2].value.to_fixed(1) == "150.0"
}

test "an incomplete quarter is deflated over just the months that it has" {
  inputs = Inputs {
    ..inputs_of(["2019-01 10, 2019-02 10, 2019-03 10, 2019-04 30"]),
    prices: figures_of("2019-01 1, 2019-02 2, 2019-03 3, 2019-04 4, 2019-05 99"),
  }

  expect values(build(inputs, Choices { is_real: true })) == ["100.0", "150.0"]
}

test "each month of a year at a handover weighs the same after inflation" {
  inputs = Inputs {
    ..inputs_of([
      "2018Q1 10, 2018Q2 10, 2018Q3 10, 2018Q4 10, 2019Q1 10, 2019Q2 10, 2019Q3 10",
      "2019-07 10, 2019-08 10, 2019-09 10, 2019-10 10, 2019-11 10, 2019-12 70",
    ]),
    prices: figures_of(
      "2018Q1 4, 2018Q2 4, 2018Q3 4, 2018Q4 4, 2019Q1 4, 2019Q2 4, 2019Q3 4, 2019Q4 8"
    ),
  }

  // Prices average 15 and inflation 5, against 10 and 4.
  expect values(build(inputs, Choices { interval: :year, is_real: true })) == ["100.0", "120.0"]
}

test "yearly inflation makes the real series yearly, and leaves the other alone" {
  inputs = Inputs { ..inputs_of(["2019-01 10"]), prices: figures_of("2019 100") }
  expect build(inputs, Choices { interval: :month, is_real: true }).interval == :year
  expect build(inputs, Choices { interval: :month }).interval == :month
}

// A report of a market over up to 12 periods of 2000 to 2003, on a scale of its own.
type Start = Int where 0 <= it < 36
type Length = Int where 1 <= it <= 12
type Scale = Int where 1 <= it <= 50
data Report { start: Start, length: Length, scale: Scale, is_quarterly: Bool, hole: Length? }

// The market's true price, which moves unevenly. A quarter's average is a whole number.
fn true_price(month: Int) -> Int { 3 * (100 + month % 1000 + month * month % 17) }

fn true_mean(months: [Int]) -> Ratio { Ratio(months.sum(true_price), months.size) }

fn Report.periods(self) -> List<period.Period> {
  interval: Interval = if @is_quarterly { :quarter } else { :month }
  first = 2000 * 12 + @start
  all = period.covering(first, first + 47, interval)
  all[..@length].filter(it => all.find(it) != @hole)
}

fn Report.text(self) -> Text {
  @periods()
    .map(it => "{it.code()} {it.months().sum(true_price) / it.months().size * @scale}")
    .join(", ")
}

fn Report.meets(self, other: Report) -> Bool {
  months = other.periods().flat_map(it => it.months())
  @periods().any(
    it => (@is_quarterly or not other.is_quarterly) and it.months().all(month => months.has(month))
  )
}

fn reachable(reports: [Report], from: Int) -> List<Int> {
  var found: List<Int> = [from]
  for _ in reports {
    for index, report in reports {
      if not found.has(index)
          and found.any(at => report.meets(reports[at]) or reports[at].meets(report)) {
        found.push(index)
      }
    }
  }

  found
}

test "reports of one market splice back into its true prices, just where they connect" (
  drawn: List<Report>,
  interval: Interval,
  method: Method,
  keep: Keep,
) {
  reports = drawn.first_items(5)
  texts = reports.map(report => report.text())
  series = build(inputs_of(texts.map(text => text[..])), Choices { interval, method, keep })

  for a, strand in series.strands {
    connected = reachable(reports, strand.id - 1)
    for b, other in series.strands {
      expect (series.joining.pieces[a] == series.joining.pieces[b]) == connected.has(other.id - 1)
    }
  }

  var scales = Map<Size, Text>()
  for point in series.points {
    scale = point.value.over(true_mean(point.parts.map(part => part.month))).to_fixed(30)
    expect scales.get_or_insert(point.piece, scale) == scale
  }
}

test "forty fragments in a chain lose nothing to rounding" {
  texts = List.filled_by(
    40,
    index => "{1980 + index} 3\n{1981 + index} {if index % 2 == 0 { 9 } else { 1 }}",
  )
  series = build(inputs_of(texts.map(text => text[..])), Choices {})
  expect series.points[40].value.to_fixed(40) == Ratio(100, 1).to_fixed(40)
}

test "twenty gaps in one fragment can each be patched through a link" {
  long = List.filled_by(21, n => "{1980 + 2 * n} {100 + n}.3").join(", ")
  patches = List.filled_by(20, gap => "{1981 + 2 * gap} 50.7")
  var inputs = inputs_of(([long] + patches).map(text => text[..]))
  inputs.links = List.filled_by(20, gap => Link {
    earlier: 1,
    from: at("{1980 + 2 * gap}"),
    later: gap + 2,
    to: at("{1981 + 2 * gap}"),
    jump: :change(2.5),
    note: "",
  })

  // 2019 is 119.3 × 1.025 / 100.3, and 2020 is 120.3 / 100.3.
  points = build(inputs, Choices {}).points
  expect points[39..].map(point => point.value.to_fixed(2)) == ["121.92", "119.94"]
}
