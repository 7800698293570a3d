import random
import ./helpers { figures_of, inputs_of }
import ./period
import ./overlap { Method }
import ./series { Choices, Inputs, build }
import ./strand { Edition }

// Each overlap that's shown, as its fragments' ids, its number of periods and its gap.
fn listed(inputs: Inputs, choices: Choices = Choices {}) -> List<Text> {
  series = build(inputs, choices)
  unused_overlaps(series).shown.map(it => {
    (earlier, later) = (series.strands[it.overlap.earlier], series.strands[it.overlap.later])
    "{earlier.id}-{later.id} {it.overlap.shared.size} {percentage.from_float(it.gap)}"
  })
}

// The first and the last both have 2010, but are joined through the second.
fn around(first: Str, last: Str) -> Inputs {
  inputs_of(["2010 {first}, 2011 100", "2011 100, 2012 100", "2010 {last}, 2012 100, 2013 100"])
}

test "a gap is the larger over the smaller, whichever fragment is higher" {
  expect listed(around("125", "100")) == ["1-3 1 25.0%"]
  expect listed(around("100", "125")) == ["1-3 1 25.0%"]
}

test "a gap that shows as 0.0% is left out" {
  expect listed(around("100.049", "100")).is_empty()
  expect listed(around("100.051", "100")) == ["1-3 1 0.1%"]
}

test "a fragment and its revisions count as one, with the figures that she chose" {
  var inputs = around("125", "100")
  inputs.families[0].editions.push(Edition {
    source: 9,
    issued: 1,
    figures: figures_of("2010 150"),
  })

  expect listed(inputs) == ["1-3 1 50.0%"]
  expect listed(inputs, Choices { vintage: :first }) == ["1-3 1 25.0%"]
}

test "equal gaps go by their earlier fragment, and then their later" {
  inputs = inputs_of([
    "2000 110, 2001 110, 2011 100",
    "2002 330, 2003 360, 2011 300, 2012 300",
    "2000 700, 2012 700, 2013 700",
    "2001 900, 2002 900, 2013 900, 2014 900",
    "2003 100, 2014 100, 2015 100",
  ])
  expect listed(inputs) == ["2-5 1 20.0%", "1-3 1 10.0%", "1-4 1 10.0%", "2-4 1 10.0%"]
}

test "a gap is right even if the factors are too large for a float" {
  rising = List.filled_by(25, at => "{2013 + at} 0.000001, {2014 + at} 1000000000")
  falling = List.filled_by(25, at => "{2013 + at} 1000000000, {2014 + at} 0.000001")
  texts: List<Text> = ["2010 125, 2011 100", "2011 100, 2012 100", "2010 100, 2012 100, 2013 100"]
  chain = texts + each(rising, falling)
  expect listed(inputs_of(chain.map(text => text[..]))) == ["1-3 1 25.0%"]
}

// The figures are few and close, so that many gaps are equal, or are on the edge of showing.
test "the ten that are shown, and the count of the rest, are those that exact gaps give" (
  seed: u32,
) {
  var rng = random.new(seed)
  levels = [3000, 3000, 3000, 3001, 3003, 3300, 6000, 6003][rng.below(3)..]
  texts = List.filled_by(4 + rng.below(8), release => {
    scale = 1 + rng.below(7)
    List
      .filled_by(5, year => {
        "{2000 + release + year} {scale * levels[rng.below(levels.size)]}"
      })
      .join(", ")
  })

  method = Method.all[rng.below(3)]
  series = build(inputs_of(texts.map(text => text[..])), Choices { method })
  var expected = List<(Size, Size, F64)>()
  for a, earlier in series.strands {
    for b, later in series.strands {
      gaps = period.covering(2000 * 12, 2020 * 12, :year).filter_map(year => {
        ours = Ratio((try earlier.reading_at(year.start)).level, 1).times(series.joining.factors[a])
        theirs = Ratio((try later.reading_at(year.start)).level, 1).times(series.joining.factors[b])
        max(ours.over(theirs).to_float(), theirs.over(ours).to_float()) - 1.0
      })

      if a + 1 < b and gaps.max() is some(gap) and percentage.from_float(gap) != "0.0%" {
        expected.push((a, b, gap))
      }
    }
  }

  found = unused_overlaps(series)
  expect found.shown.map(it => (it.overlap.earlier, it.overlap.later, it.gap))
    == expected.sorted_by(it => -it.2).first_items(10)
  expect found.more == max(0, expected.size - 10)
}
