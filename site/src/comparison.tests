import random
import ./link { Link }
import ./helpers { at, figures_of, inputs_of }
import ./strand { Edition }

fn compared(inputs: Inputs, choices: Choices = Choices {}) -> List<Alternative> {
  built = build(inputs, choices)
  chosen = trend.longest(trend.pieces(built))?.trend else panic("it has a trend")
  alternatives(inputs, choices, built, chosen)
}

fn changes(inputs: Inputs, choices: Choices = Choices {}) -> List<Text> {
  compared(inputs, choices)
    .map(it => "{it.choices.method.name} {it.choices.keep.name} {it.trend.change().to_fixed(2)}")
}

const overlapping: List<Text> = ["2009 100, 2010 200, 2011 300", "2010 100, 2011 120, 2012 220"]

test "each method gives its own trend" {
  expect changes(inputs_of([overlapping[0], overlapping[1]])) == [
    "whole later 4.00", "whole earlier 4.00", "first later 3.40", "first earlier 3.40",
    "last later 4.50", "last earlier 4.50",
  ]
}

test "a drift shows where an alternative parts from the chosen series" {
  found = compared(inputs_of([overlapping[0], overlapping[1]]))
  expect found[0].drifts.map(it => it.gap) == [0.0, 0.0, 0.0, 0.0]
  expect found[1].drifts.map(it => it.gap.to_fixed(2)) == ["0.00", "-0.12", "0.10", "0.00"]
}

test "revisions are varied only if the piece has one, and overlaps likewise" {
  var inputs = inputs_of(["2001 1", "2010 100, 2011 110"])
  inputs.families[0].editions.push(Edition { source: 8, issued: 1, figures: figures_of("2001 2") })
  expect changes(inputs) == ["whole later 0.10"]
  inputs.families[1].editions.push(Edition {
    source: 9,
    issued: 1,
    figures: figures_of("2011 120"),
  })

  expect changes(inputs) == ["whole later 0.20", "whole later 0.10"]
}

fn on_one_base(texts: [Str]) -> Inputs {
  links = List.filled_by(texts.size - 1, index => Link {
    earlier: 1,
    from: at("2010"),
    later: index + 2,
    to: at("2010"),
    jump: :same_base,
    note: "",
  })

  Inputs { ..inputs_of(texts), links }
}

test "whose figures to keep is varied with no overlap, if that decides a quarter of a year" {
  inputs = on_one_base([
    "2009Q1 1, 2009Q2 1, 2009Q3 1, 2009Q4 1, 2010Q1 1, 2010Q2 1",
    "2010-02 2, 2010-03 2, 2010-04 2",
    "2010-05 2, 2010-06 2, 2010-07 2, 2010-08 2, 2010-09 2, 2010-10 2",
    "2010Q4 1",
  ])

  // Each interval has nine months of 2010, and both have all of Q2.
  expect changes(inputs, Choices { interval: :year }) == ["whole later 0.50", "whole earlier 0.25"]
}

test "in a year that's patched from scraps, each choice that changes the trend is compared" (
  seed: u32,
) {
  var rng = random.new(seed), texts: List<Text> = ["2009 1"], month = 1
  for quarter in 1..=4 {
    if rng.chance(0.8) { texts.push("2010Q{quarter} {1 + rng.below(9)}") }
  }

  while month <= 12 {
    count = min(2 + rng.below(2), 13 - month)
    scrap = List.filled_by(count, at => { "2010-{(month + at).zero_pad(2)} {1 + rng.below(9)}" })
    if rng.chance(0.8) { texts.push(scrap.join(", ")) }
    month += count
  }

  inputs = on_one_base(texts.map(text => text[..]))
  if trend.headline(build(inputs, Choices {}), none) is none { return }
  shown = compared(inputs).map(it => it.trend.growth.to_fixed(9))
  for keep in Keep.all {
    other = trend.headline(build(inputs, Choices { keep }), none)
    expect other is some(found) and shown.has(found.growth.to_fixed(9))
  }
}
