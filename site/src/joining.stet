// Follows the joins to give each strand one factor, which puts it on its piece's scale.
import ./link { Link }
import ./joins { Join, applies, ends_of, joins_any_overlap }
import ./overlap { Method, both_cover }
import ./period { Period }
import ./pick { Pick }
import ./ratio { Ratio }
import ./strand { Strand }

part proofs/joining

// A piece is a set of strands that are on one scale. `pieces` has the id of each strand's piece,
// and `factors` has each strand's factor. `joins` are the ones that were followed.
pub data Joining { pieces: List<Size>, factors: List<Ratio>, joins: List<Join> }

// Whether the strands could be put on these two sides with no join crossing between them.
pub spec fn is_clean_cut(sides: [Bool], count: Int, joins: [Join]) -> Bool {
  sides.size == count and every join in joins { sides.get(join.earlier) == sides.get(join.later) }
}

pub spec fn Joining.honors(self, join: Join) -> Bool {
  join.earlier < @pieces.size
    and join.later < @pieces.size
    and @factors.size == @pieces.size
    and @pieces[join.earlier] == @pieces[join.later]
    and @factors[join.earlier].is_product(join.factor, @factors[join.later])
}

// Whether a chain of the joins that were followed, using only `better` ones, connects its strands.
pub spec fn Joining.has_no_need_of(self, join: Join, better: [Join]) -> Bool {
  every sides: List<Bool> {
    if sides.size == @pieces.size
        and every other in @joins { not (better.has(other) and other.crosses(sides)) } {
      not join.crosses(sides)
    }
  }
}

// Takes the joins in order, and passes over any whose strands are connected already.
pub fn join_in_order(count: Size, candidates: [Join]) -> Joining {
  require every join in candidates { join.earlier < count and join.later < count }
  claim result.pieces.size == count and result.factors.size == count
  claim every join in result.joins { candidates.has(join) and result.honors(join) }

  // Strands that have a join end up together, and those that no chain of joins connects stay apart.
  claim every join in candidates { result.pieces[join.earlier] == result.pieces[join.later] }
  claim every sides: List<Bool> {
    if is_clean_cut(sides, count, result.joins) { result.keeps_apart(sides) }
  }

  claim every at, join in candidates {
    result.joins.has(join) or result.has_no_need_of(join, candidates[..at])
  }

  var joining = Joining {
    pieces: List.filled_by(count, position => Size(position)),
    factors: List.filled(count, Ratio(1, 1)),
    joins: [],
  }

  for done, join in candidates {
    // A whole piece moves at once, so following a join never spoils an earlier one.
    invariant every followed in joining.joins {
      candidates[..done].has(followed) and joining.honors(followed)
    }

    // A join is only passed over if those before it have connected its strands.
    invariant every at in 0..done {
      joining.joins.has(candidates[at]) or joining.has_no_need_of(candidates[at], candidates[..at])
    }

    if joining.pieces[join.earlier] != joining.pieces[join.later] { joining.follow(join) }
  }

  joining
}

// Joins the strands through the overlaps whose periods the analyst picked, then through the others,
// and then through her own links. The most recent of `picks` comes first.
pub fn join_strands(strands: [Strand], links: [Link], picks: [Pick], method: Method) -> Joining {
  claim result.pieces.size == strands.size and result.factors.size == strands.size
  claim every join in result.joins {
    join.is_founded(strands, links, picks, method) and result.honors(join)
  }

  claim every sides: List<Bool> {
    if is_clean_cut(sides, strands.size, result.joins) { result.keeps_apart(sides) }
  }

  claim result.joins_every_overlap(strands)
  claim result.uses_each_overlap_with_the_next(strands)
  claim result.puts_picks_first(strands, picks)
  claim result.lets_overlaps_overrule(strands)
  claim result.joins_what_she_linked(strands, links)

  offered = joins.picked(strands, picks) + joins.candidates(strands, links, method)
  spec hers = joins.picked(strands, picks)
  spec others = joins.candidates(strands, links, method)
  joining = join_in_order(strands.size, offered)
  prove every at, join in others {
    if join.is_overlap_between(join.earlier, join.earlier + 1) {
      joining.joins.has(join) or joining.has_pick_across(join.later)
    }
  } by {
    // Picks aside, the joins before it are all to its left, so they can't connect its two strands.
    sides = range_list(0, strands.size).map(position => position < join.later)
    prove offered[hers.size + at] == join
    prove every other in others[..at] { not other.crosses(sides) }
    prove join.crosses(sides)
  }

  prove every at, pick in picks {
    every sides: List<Bool> {
      if pick.ends(strands) is some((earlier, later))
          and applies(pick, earlier, later, strands)
          and joining.has_none_across(picks[..at + 1], sides) {
        sides.get(earlier) == sides.get(later)
      }
    }
  } by {
    if pick.ends(strands) is some((earlier, later)) {
      prove joins.leads_with(hers, earlier, later, picks[..at + 1])
      prove joins.leads_with(offered, earlier, later, picks[..at + 1])
      leading_join_holds(joining, offered, earlier, later, picks[..at + 1], sides)
    }
  }

  prove every sides: List<Bool> {
    every at, join in offered {
      if joining.has_no_overlap_across(sides) and join.basis is :overlap(_, _) {
        not join.crosses(sides)
      }
    }
  } by {
    prove every other in offered[..at] { other.basis is :overlap(_, _) }
  }

  joining
}

// Whether the strands of each pick that applies are connected by it, or by more recent picks alone.
pub spec fn Joining.puts_picks_first(self, strands: [Strand], picks: [Pick]) -> Bool {
  every at, pick in picks {
    every sides: List<Bool> {
      if pick.ends(strands) is some((earlier, later))
          and applies(pick, earlier, later, strands)
          and @has_none_across(picks[..at + 1], sides) {
        sides.get(earlier) == sides.get(later)
      }
    }
  }
}

pub spec fn Joining.has_none_across(self, picks: [Pick], sides: [Bool]) -> Bool {
  sides.size == @pieces.size
    and every join in @joins { not (join.is_from_one_of(picks) and join.crosses(sides)) }
}

pub spec fn Joining.joins_every_overlap(self, strands: [Strand]) -> Bool {
  every later in 0..strands.size {
    every earlier in 0..later {
      every within: Period {
        if both_cover(strands[earlier], strands[later], within) {
          @pieces.get(earlier) == @pieces.get(later)
        }
      }
    }
  }
}

// Such an overlap only gives way to one whose periods she picked, and which reaches across it.
pub spec fn Joining.uses_each_overlap_with_the_next(self, strands: [Strand]) -> Bool {
  every later in 1..strands.size {
    joins_any_overlap(@joins, strands, later - 1, later) or @has_pick_across(later)
  }
}

pub spec fn Joining.has_pick_across(self, later: Int) -> Bool {
  any join in @joins {
    join.basis is :overlap(_, some(_)) and join.earlier < later <= join.later
  }
}

// Whether any two strands that share a period are connected by overlaps alone, so that no supplied
// link has a say in how they compare.
pub spec fn Joining.lets_overlaps_overrule(self, strands: [Strand]) -> Bool {
  every sides: List<Bool> {
    every later in 0..strands.size {
      every earlier in 0..later {
        every within: Period {
          if @has_no_overlap_across(sides)
              and both_cover(strands[earlier], strands[later], within) {
            sides.get(earlier) == sides.get(later)
          }
        }
      }
    }
  }
}

pub spec fn Joining.has_no_overlap_across(self, sides: [Bool]) -> Bool {
  sides.size == @pieces.size
    and every join in @joins { join.basis is :supplied(_) or not join.crosses(sides) }
}

pub spec fn Joining.joins_what_she_linked(self, strands: [Strand], links: [Link]) -> Bool {
  every link in links {
    if ends_of(link, strands) is some((earlier, later)) {
      @pieces.get(earlier) == @pieces.get(later)
    }
  }
}

pub spec fn Joining.keeps_apart(self, sides: [Bool]) -> Bool {
  every a in 0..@pieces.size {
    every b in 0..@pieces.size {
      if @pieces[a] == @pieces[b] { sides.get(a) == sides.get(b) }
    }
  }
}

// Moves the earlier strand's whole piece onto the later one's scale.
fn Joining.follow(edit self, join: Join) {
  require join.earlier < @pieces.size
    and join.later < @pieces.size
    and @factors.size == @pieces.size
  require @pieces[join.earlier] != @pieces[join.later]
  claim @honors(join)
  claim every other: Join {
    if (old self).honors(other) { @honors(other) }
  }

  spec before = self
  moved = @pieces[join.earlier]
  target = @pieces[join.later]

  // The earlier strand's own factor is in the shift, and would double in length if it weren't
  // reduced.
  shift = join.factor.times(@factors[join.later]).over(@factors[join.earlier]).reduced()
  for position in 0..@pieces.size {
    invariant every at in 0..@pieces.size {
      if at < position and before.pieces[at] == moved {
        @pieces[at] == target and @factors[at].is_written_product(before.factors[at], shift)
      } else {
        @pieces[at] == before.pieces[at] and @factors[at] == before.factors[at]
      }
    }

    if @pieces[position] == moved {
      @pieces[position] = target
      @factors[position] = @factors[position].times(shift)
    }
  }

  @joins.push(join)
  prove every other: Join {
    if before.honors(other) { @honors(other) }
  } by {
    if before.pieces[other.earlier] == moved {
      ratio.scaling_keeps_movement(
        other.factor,
        before.factors[other.earlier],
        before.factors[other.later],
        shift,
        @factors[other.earlier],
        @factors[other.later],
      )
    }
  }
}
