import random

fn join(earlier: Size, later: Size, factor: Int) -> Join {
  Join { earlier, later, factor: Ratio(factor, 1), basis: :overlap([], none) }
}

fn factors(joining: Joining) -> List<Text> { joining.factors.map(it => it.to_fixed(1)) }

test "factors multiply along a chain, in whatever order its joins come" {
  joins = [join(0, 1, 2), join(1, 2, 3), join(2, 3, 5)]
  order = each([0, 1, 2], [2, 1, 0], [0, 2, 1])
  expect factors(join_in_order(4, order.map(at => joins[at]))) == ["30.0", "15.0", "5.0", "1.0"]
}

test "a join between strands that are connected already is passed over" {
  joining = join_in_order(3, [join(0, 1, 2), join(1, 2, 3), join(0, 2, 99)])
  expect factors(joining) == ["6.0", "3.0", "1.0"] and joining.joins.size == 2
}

test "one strand connects two that have no join of their own, and a fourth stays apart" {
  joining = join_in_order(4, [join(0, 1, 2), join(0, 2, 6)])
  expect joining.pieces == [2, 2, 2, 3]
  expect factors(joining) == ["6.0", "3.0", "1.0", "1.0"]
}

// Exact arithmetic takes as long as its numbers are. A strand moves at most once for each join, and
// by no more than all of their factors together.
test "factors stay short, however the joins run" (seed: u32) {
  var rng = random.new(seed)
  (count, hubs, join_bits) = (16, 1 + rng.below(16), 7)
  joins =
    List.filled_by(2 * count, _ => { join(rng.below(hubs), rng.below(count), 1 + rng.below(127)) })

  for factor in join_in_order(count, joins).factors {
    expect max(factor.top.bit_length(), factor.bottom.bit_length()) <= count * count * join_bits
  }
}
