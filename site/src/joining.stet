// Follows the links to give each strand one factor, which puts it on its group's scale.
import ./links { Link }
import ./ratio { Ratio }

// `groups` and `factors` have an item for each strand. Strands that have the same group are on one
// scale. `links` are the ones that were followed.
pub data Joining { groups: List<Size>, factors: List<Ratio>, links: List<Link> }

// Whether the strands could be put on these two sides with no link crossing between them.
pub spec fn is_clean_cut(sides: [Bool], count: Int, links: [Link]) -> Bool {
  sides.size == count and every link in links { sides.get(link.earlier) == sides.get(link.later) }
}

pub spec fn Joining.honors(self, link: Link) -> Bool {
  link.earlier < @groups.size
    and link.later < @groups.size
    and @factors.size == @groups.size
    and @groups[link.earlier] == @groups[link.later]
    and @factors[link.earlier].is_product(link.factor, @factors[link.later])
}

// Takes the links in order, and passes over any whose strands are joined already.
pub fn join(count: Size, candidates: [Link]) -> Joining {
  require every link in candidates { link.earlier < count and link.later < count }
  claim result.groups.size == count and result.factors.size == count
  claim every link in result.links { candidates.has(link) and result.honors(link) }

  // Strands that have a link end up together, and those that no chain of links connects stay apart.
  claim every link in candidates { result.groups[link.earlier] == result.groups[link.later] }
  claim every sides: List<Bool> {
    if is_clean_cut(sides, count, result.links) { result.keeps_apart(sides) }
  }

  var joining = Joining {
    groups: List.filled_by(count, position => Size(position)),
    factors: List.filled(count, Ratio(1, 1)),
    links: [],
  }

  for link in candidates {
    // A whole group moves at once, so following a link never spoils an earlier one.
    invariant every followed in joining.links {
      candidates.has(followed) and joining.honors(followed)
    }

    if joining.groups[link.earlier] != joining.groups[link.later] { joining.follow(link) }
  }

  joining
}

pub spec fn Joining.keeps_apart(self, sides: [Bool]) -> Bool {
  every a in 0..@groups.size {
    every b in 0..@groups.size {
      if @groups[a] == @groups[b] { sides.get(a) == sides.get(b) }
    }
  }
}

// Moves the earlier strand's whole group onto the later one's scale.
fn Joining.follow(edit self, link: Link) {
  require link.earlier < @groups.size
    and link.later < @groups.size
    and @factors.size == @groups.size
  require @groups[link.earlier] != @groups[link.later]
  claim @honors(link)
  claim every other: Link {
    if (old self).honors(other) { @honors(other) }
  }

  spec before = self
  moved = @groups[link.earlier]
  target = @groups[link.later]
  shift = link.factor.times(@factors[link.later]).over(@factors[link.earlier])
  for position in 0..@groups.size {
    invariant every at in 0..@groups.size {
      if at < position and before.groups[at] == moved {
        @groups[at] == target and @factors[at].is_written_product(before.factors[at], shift)
      } else {
        @groups[at] == before.groups[at] and @factors[at] == before.factors[at]
      }
    }

    if @groups[position] == moved {
      @groups[position] = target
      @factors[position] = @factors[position].times(shift)
    }
  }

  @links.push(link)
  prove every other: Link {
    if before.honors(other) { @honors(other) }
  } by {
    if before.groups[other.earlier] == moved {
      ratio.scaling_keeps_movement(
        other.factor,
        before.factors[other.earlier],
        before.factors[other.later],
        shift,
        @factors[other.earlier],
        @factors[other.later],
      )
    }
  }
}
