// Follows the links to give each strand one factor, which puts it on its group's scale.
import ./bridge { Bridge }
import ./links { Link, applies, ends_of, links_any_overlap }
import ./overlap { Method, both_cover }
import ./period { Period }
import ./pick { Pick }
import ./ratio { Ratio }
import ./strand { Strand }

part proofs/joining

// `groups` and `factors` have an item for each strand. Strands that have the same group are on one
// scale. `links` are the ones that were followed.
pub data Joining { groups: List<Size>, factors: List<Ratio>, links: List<Link> }

// Whether the strands could be put on these two sides with no link crossing between them.
pub spec fn is_clean_cut(sides: [Bool], count: Int, links: [Link]) -> Bool {
  sides.size == count and every link in links { sides.get(link.earlier) == sides.get(link.later) }
}

pub spec fn Joining.honors(self, link: Link) -> Bool {
  link.earlier < @groups.size
    and link.later < @groups.size
    and @factors.size == @groups.size
    and @groups[link.earlier] == @groups[link.later]
    and @factors[link.earlier].is_product(link.factor, @factors[link.later])
}

// Whether a chain of the links that were followed, using only `better` ones, connects its strands.
pub spec fn Joining.has_no_need_of(self, link: Link, better: [Link]) -> Bool {
  every sides: List<Bool> {
    if sides.size == @groups.size
        and every other in @links { not (better.has(other) and other.crosses(sides)) } {
      not link.crosses(sides)
    }
  }
}

// Takes the links in order, and passes over any whose strands are joined already.
pub fn join(count: Size, candidates: [Link]) -> Joining {
  require every link in candidates { link.earlier < count and link.later < count }
  claim result.groups.size == count and result.factors.size == count
  claim every link in result.links { candidates.has(link) and result.honors(link) }

  // Strands that have a link end up together, and those that no chain of links connects stay apart.
  claim every link in candidates { result.groups[link.earlier] == result.groups[link.later] }
  claim every sides: List<Bool> {
    if is_clean_cut(sides, count, result.links) { result.keeps_apart(sides) }
  }

  claim every at, link in candidates {
    result.links.has(link) or result.has_no_need_of(link, candidates[..at])
  }

  var joining = Joining {
    groups: List.filled_by(count, position => Size(position)),
    factors: List.filled(count, Ratio(1, 1)),
    links: [],
  }

  for done, link in candidates {
    // A whole group moves at once, so following a link never spoils an earlier one.
    invariant every followed in joining.links {
      candidates[..done].has(followed) and joining.honors(followed)
    }

    // A link is only passed over if those before it have connected its strands.
    invariant every at in 0..done {
      joining.links.has(candidates[at]) or joining.has_no_need_of(candidates[at], candidates[..at])
    }

    if joining.groups[link.earlier] != joining.groups[link.later] { joining.follow(link) }
  }

  joining
}

// Joins the strands through the overlaps whose periods the analyst picked, then through the others,
// and then through her own links. The most recent of `picks` comes first.
pub fn join_strands(
  strands: [Strand],
  bridges: [Bridge],
  picks: [Pick],
  method: Method,
) -> Joining {
  claim result.groups.size == strands.size and result.factors.size == strands.size
  claim every link in result.links {
    link.is_founded(strands, bridges, picks, method) and result.honors(link)
  }

  claim every sides: List<Bool> {
    if is_clean_cut(sides, strands.size, result.links) { result.keeps_apart(sides) }
  }

  claim result.joins_every_overlap(strands)
  claim result.uses_each_overlap_with_the_next(strands)
  claim result.puts_picks_first(strands, picks)
  claim result.lets_overlaps_overrule(strands)
  claim result.joins_what_she_linked(strands, bridges)

  offered = links.picked(strands, picks) + links.candidates(strands, bridges, method)
  spec hers = links.picked(strands, picks)
  spec others = links.candidates(strands, bridges, method)
  joining = join(strands.size, offered)
  prove every at, link in others {
    if link.is_overlap_between(link.earlier, link.earlier + 1) {
      joining.links.has(link) or joining.has_pick_across(link.later)
    }
  } by {
    // Picks aside, the links before it are all to its left, so they can't connect its two strands.
    sides = range_list(0, strands.size).map(position => position < link.later)
    prove offered[hers.size + at] == link
    prove every other in others[..at] { not other.crosses(sides) }
    prove link.crosses(sides)
  }

  prove every at, pick in picks {
    every sides: List<Bool> {
      if pick.ends(strands) is some((earlier, later))
          and applies(pick, earlier, later, strands)
          and joining.has_none_across(picks[..at + 1], sides) {
        sides.get(earlier) == sides.get(later)
      }
    }
  } by {
    if pick.ends(strands) is some((earlier, later)) {
      prove links.leads_with(hers, earlier, later, picks[..at + 1])
      prove links.leads_with(offered, earlier, later, picks[..at + 1])
      leading_link_holds(joining, offered, earlier, later, picks[..at + 1], sides)
    }
  }

  prove every sides: List<Bool> {
    every at, link in offered {
      if joining.has_no_overlap_across(sides) and link.basis is :overlap(_, _) {
        not link.crosses(sides)
      }
    }
  } by {
    prove every other in offered[..at] { other.basis is :overlap(_, _) }
  }

  joining
}

// Whether the strands of each pick that applies are connected by it, or by more recent picks alone.
pub spec fn Joining.puts_picks_first(self, strands: [Strand], picks: [Pick]) -> Bool {
  every at, pick in picks {
    every sides: List<Bool> {
      if pick.ends(strands) is some((earlier, later))
          and applies(pick, earlier, later, strands)
          and @has_none_across(picks[..at + 1], sides) {
        sides.get(earlier) == sides.get(later)
      }
    }
  }
}

pub spec fn Joining.has_none_across(self, picks: [Pick], sides: [Bool]) -> Bool {
  sides.size == @groups.size
    and every link in @links { not (link.is_from_one_of(picks) and link.crosses(sides)) }
}

pub spec fn Joining.joins_every_overlap(self, strands: [Strand]) -> Bool {
  every later in 0..strands.size {
    every earlier in 0..later {
      every within: Period {
        if both_cover(strands[earlier], strands[later], within) {
          @groups.get(earlier) == @groups.get(later)
        }
      }
    }
  }
}

// Such an overlap only gives way to one whose periods she picked, and which reaches across it.
pub spec fn Joining.uses_each_overlap_with_the_next(self, strands: [Strand]) -> Bool {
  every later in 1..strands.size {
    links_any_overlap(@links, strands, later - 1, later) or @has_pick_across(later)
  }
}

pub spec fn Joining.has_pick_across(self, later: Int) -> Bool {
  any link in @links {
    link.basis is :overlap(_, some(_)) and link.earlier < later <= link.later
  }
}

// Whether any two strands that share a period are connected by overlaps alone, so that no supplied
// link has a say in how they compare.
pub spec fn Joining.lets_overlaps_overrule(self, strands: [Strand]) -> Bool {
  every sides: List<Bool> {
    every later in 0..strands.size {
      every earlier in 0..later {
        every within: Period {
          if @has_no_overlap_across(sides)
              and both_cover(strands[earlier], strands[later], within) {
            sides.get(earlier) == sides.get(later)
          }
        }
      }
    }
  }
}

pub spec fn Joining.has_no_overlap_across(self, sides: [Bool]) -> Bool {
  sides.size == @groups.size
    and every link in @links { link.basis is :supplied(_) or not link.crosses(sides) }
}

pub spec fn Joining.joins_what_she_linked(self, strands: [Strand], bridges: [Bridge]) -> Bool {
  every bridge in bridges {
    if ends_of(bridge, strands) is some((earlier, later)) {
      @groups.get(earlier) == @groups.get(later)
    }
  }
}

pub spec fn Joining.keeps_apart(self, sides: [Bool]) -> Bool {
  every a in 0..@groups.size {
    every b in 0..@groups.size {
      if @groups[a] == @groups[b] { sides.get(a) == sides.get(b) }
    }
  }
}

// Moves the earlier strand's whole group onto the later one's scale.
fn Joining.follow(edit self, link: Link) {
  require link.earlier < @groups.size
    and link.later < @groups.size
    and @factors.size == @groups.size
  require @groups[link.earlier] != @groups[link.later]
  claim @honors(link)
  claim every other: Link {
    if (old self).honors(other) { @honors(other) }
  }

  spec before = self
  moved = @groups[link.earlier]
  target = @groups[link.later]

  // The earlier strand's own factor is in the shift, and would double in length if it weren't
  // reduced.
  shift = link.factor.times(@factors[link.later]).over(@factors[link.earlier]).reduced()
  for position in 0..@groups.size {
    invariant every at in 0..@groups.size {
      if at < position and before.groups[at] == moved {
        @groups[at] == target and @factors[at].is_written_product(before.factors[at], shift)
      } else {
        @groups[at] == before.groups[at] and @factors[at] == before.factors[at]
      }
    }

    if @groups[position] == moved {
      @groups[position] = target
      @factors[position] = @factors[position].times(shift)
    }
  }

  @links.push(link)
  prove every other: Link {
    if before.honors(other) { @honors(other) }
  } by {
    if before.groups[other.earlier] == moved {
      ratio.scaling_keeps_movement(
        other.factor,
        before.factors[other.earlier],
        before.factors[other.later],
        shift,
        @factors[other.earlier],
        @factors[other.later],
      )
    }
  }
}
