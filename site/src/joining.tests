import random

fn link(earlier: Size, later: Size, factor: Int) -> Link {
  Link { earlier, later, factor: Ratio(factor, 1), basis: :overlap([], none) }
}

fn factors(joining: Joining) -> List<Text> { joining.factors.map(it => it.to_fixed(1)) }

test "factors multiply along a chain, in whatever order its links come" {
  links = [link(0, 1, 2), link(1, 2, 3), link(2, 3, 5)]
  order = each([0, 1, 2], [2, 1, 0], [0, 2, 1])
  expect factors(join(4, order.map(at => links[at]))) == ["30.0", "15.0", "5.0", "1.0"]
}

test "a link between strands that are joined already is passed over" {
  joining = join(3, [link(0, 1, 2), link(1, 2, 3), link(0, 2, 99)])
  expect factors(joining) == ["6.0", "3.0", "1.0"] and joining.links.size == 2
}

test "one strand joins two that have no link to each other, and a fourth stays apart" {
  joining = join(4, [link(0, 1, 2), link(0, 2, 6)])
  expect joining.groups == [2, 2, 2, 3]
  expect factors(joining) == ["6.0", "3.0", "1.0", "1.0"]
}

// Exact arithmetic takes as long as its numbers are. A strand moves at most once for each link, and
// by no more than all of their factors together.
test "factors stay short, however the links run" (seed: u32) {
  var rng = random.new(seed)
  (count, hubs, link_bits) = (16, 1 + rng.below(16), 7)
  links =
    List.filled_by(2 * count, _ => { link(rng.below(hubs), rng.below(count), 1 + rng.below(127)) })

  for factor in join(count, links).factors {
    expect max(factor.top.bit_length(), factor.bottom.bit_length()) <= count * count * link_bits
  }
}
