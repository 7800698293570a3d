import ./helpers { figures_of, inputs_of }
import ./strand { Edition }

fn compared(inputs: Inputs) -> List<Alternative> {
  built = build(inputs, Choices {})
  chosen = trend.longest(trend.pieces(built))?.trend else panic("it has a trend")
  alternatives(inputs, Choices {}, built, chosen)
}

fn changes(inputs: Inputs) -> List<Text> {
  compared(inputs)
    .map(it => "{it.choices.method.name} {it.choices.keep.name} {it.trend.change().to_fixed(2)}")
}

const overlapping: List<Text> = ["2009 100, 2010 200, 2011 300", "2010 100, 2011 120, 2012 220"]

test "each method gives its own trend" {
  expect changes(inputs_of([overlapping[0], overlapping[1]])) == [
    "whole later 4.00", "whole earlier 4.00", "first later 3.40", "first earlier 3.40",
    "last later 4.50", "last earlier 4.50",
  ]
}

test "a drift shows where an alternative parts from the chosen series" {
  found = compared(inputs_of([overlapping[0], overlapping[1]]))
  expect found[0].drifts.map(it => it.gap) == [0.0, 0.0, 0.0, 0.0]
  expect found[1].drifts.map(it => it.gap.to_fixed(2)) == ["0.00", "-0.12", "0.10", "0.00"]
}

test "revisions are varied only if the piece has one, and overlaps likewise" {
  var inputs = inputs_of(["2001 1", "2010 100, 2011 110"])
  inputs.families[0].editions.push(Edition { source: 8, issued: 1, figures: figures_of("2001 2") })
  expect changes(inputs) == ["whole later 0.10"]
  inputs.families[1].editions.push(Edition {
    source: 9,
    issued: 1,
    figures: figures_of("2011 120"),
  })

  expect changes(inputs) == ["whole later 0.20", "whole later 0.10"]
}
