import ./comparison
import ./helpers { inputs_of, pick_of }
import ./series { Choices, Inputs, build }
import ./trend

// The joins that are followed, as their fragments' ids and their factors.
fn followed(texts: [Str], picks: [Pick], method: Method = :whole) -> List<Text> {
  series = build(Inputs { ..inputs_of(texts), picks }, Choices { method })
  series.joining.joins.map(
    it => "{series.strands[it.earlier].id}>{series.strands[it.later].id} {it.factor.to_fixed(2)}"
  )
}

const a: Str = "2008 100, 2009 100, 2010 100, 2011 200"
const b: Str = "2009 50, 2010 90, 2011 130, 2012 135, 2013 135"
const c: Str = "2012 90, 2013 108, 2014 120"

test "her periods' totals set the factor, and the method still holds at other overlaps" {
  picks = [pick_of(1, 2, ["2009", "2011"])]
  expect followed([a, b, c], picks, method: :first) == ["1>2 0.60", "2>3 0.67"]
  expect followed([a, b, c], picks, method: :last) == ["1>2 0.60", "2>3 0.80"]
}

test "a pick applies whichever of its fragments is the later" {
  expect followed([a, b], [pick_of(2, 1, ["2010"])]) == ["1>2 0.90"]
  expect followed(["{a}, 2020 1", b], [pick_of(1, 2, ["2010"])]) == ["2>1 1.11"]
}

test "a pick uses the periods that are still shared, and does nothing with none" {
  expect followed([a, b], [pick_of(1, 2, ["2008", "2011"])]) == ["1>2 0.65"]
  idle = each(pick_of(1, 2, ["2008", "2010Q1"]), pick_of(1, 9, ["2010"]), pick_of(1, 1, ["2010"]))
  expect followed([a, b], [idle], method: :first) == ["1>2 0.50"]
  expect followed([a, b], [idle, pick_of(1, 2, ["2010"])]) == ["1>2 0.90"]
}

test "picked overlaps are used before all others, the most recent first" {
  texts = ["2010 1", "2010 2", "2010 8"]
  (near, next, far) = (pick_of(1, 2, ["2010"]), pick_of(2, 3, ["2010"]), pick_of(1, 3, ["2010"]))
  expect followed(texts, [far]) == ["1>3 8.00", "1>2 2.00"]
  expect followed(texts, [next, far, near]) == ["2>3 4.00", "1>3 8.00"]
  expect followed(texts, [near, next, far]) == ["1>2 2.00", "2>3 4.00"]
}

fn compared(texts: [Str]) -> List<Text> {
  inputs = Inputs { ..inputs_of(texts), picks: [pick_of(1, 2, ["2009", "2011"])] }
  series = build(inputs, Choices {})
  chosen = trend.headline(series, none) else panic("it has a trend")
  comparison.alternatives(inputs, Choices {}, series, chosen)
    .map(it => "{it.choices.method.name} {it.choices.keep.name} {it.trend.change().to_fixed(2)}")
}

test "the comparison keeps her periods, and only varies the method if an overlap has none" {
  expect compared([a, b]) == ["whole later 1.25", "whole earlier 1.25"]
  expect compared([a, b, "1990 1", "1990 2"]) == compared([a, b])
  expect compared([a, b, c]) == [
    "whole later 1.73", "whole earlier 1.73", "first later 2.00", "first earlier 2.00",
    "last later 1.50", "last earlier 1.50",
  ]
}
