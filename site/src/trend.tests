import ./helpers { at, figures_of, inputs_of }
import ./series { Choices, Inputs, build }

test "each piece has its own trend, and there's none from one to another" {
  built = build(inputs_of(["2001 5, 2002 4", "2010 100, 2011 1, 2012 121", "2020 1"]), Choices {})
  found = pieces(built)
  expect found.map(piece => piece.label()) == ["2001 to 2002", "2010 to 2012", "2020"]
  expect found.map(piece => piece.trend?.change().to_fixed(2))
    == [some("-0.20"), some("0.21"), none]
  expect longest(found)?.trend?.yearly().to_fixed(4) == "0.1000"
  expect between(built, at("2001"), at("2012")) is none
}

test "a trend leaves out incomplete ends" {
  text =
    "2018-12 1, 2019-01 10, 2019-02 10, 2019-03 10, 2019-04 11, 2019-05 11, 2019-06 11, 2019-07 99"
  trend = pieces(build(inputs_of([text]), Choices {}))[0].trend else panic("it has a trend")
  expect (trend.from, trend.to) == (at("2019Q1"), at("2019Q2"))
  expect trend.yearly().to_fixed(4) == "0.4641"
}

test "a real trend runs only as far as the inflation index does" {
  inputs = Inputs {
    ..inputs_of(["2009 1, 2010 100, 2011 150"]),
    prices: figures_of("2010 80, 2011 100"),
  }

  trend = pieces(build(inputs, Choices { is_real: true }))[0].trend else panic("it has a trend")
  expect trend.from == at("2010") and trend.change().to_fixed(2) == "0.20"
}

fn growth_on_year(series: Series, is_real: Bool = false) -> List<Text> {
  List.filled_by(
    series.points.size,
    position => on_year_earlier(series, position, is_real)?.growth.to_fixed(2) else "",
  )
}

test "a year earlier is found by its date, whatever is missing in between" {
  text = "2019Q1 100, 2019Q3 200, 2020Q1 110, 2020Q2 7, 2020Q3 150, 2022Q1 1"
  expect growth_on_year(build(inputs_of([text]), Choices {})) == ["", "", "1.10", "", "0.75", ""]
}

test "the calendar's first and last years have changes too" {
  built = build(inputs_of(["1800 4, 1801 5, 2198 2, 2199 3"]), Choices {})
  expect growth_on_year(built) == ["", "1.25", "", "1.50"]
}

test "there's no change on a year earlier from one piece to another" {
  built = build(inputs_of(["2001 100, 2002 150", "2003 40, 2004 44"]), Choices {})
  expect growth_on_year(built) == ["", "1.50", "", "1.10"]
}

test "a separate piece in between doesn't hide a change on a year earlier" {
  built = build(inputs_of(["2019Q1 100, 2020Q1 120", "2019Q3 5"]), Choices {})
  expect growth_on_year(built) == ["", "", "1.20"]
}

test "a real change on a year earlier needs both real values, and a plain one needs neither" {
  inputs = Inputs {
    ..inputs_of(["2009 50, 2010 100, 2011 150, 2012 165"]),
    prices: figures_of("2010 80, 2011 100"),
  }

  built = build(inputs, Choices { is_real: true })
  expect growth_on_year(built, is_real: true) == ["", "", "1.20", ""]
  expect growth_on_year(built) == ["", "2.00", "1.50", "1.10"]
}
