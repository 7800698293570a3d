part of joining

// Either the pick's join was followed, or those before it had connected its strands.
proof fn leading_join_holds(
  joining: Joining,
  offered: [Join],
  earlier: Size,
  later: Size,
  recent: [Pick],
  sides: List<Bool>,
) {
  require joins.leads_with(offered, earlier, later, recent)
  require every at, join in offered {
    joining.joins.has(join) or joining.has_no_need_of(join, offered[..at])
  }

  require joining.has_none_across(recent, sides)
  claim sides.get(earlier) == sides.get(later)
}

// Each join that `one` follows is an overlap or a link of hers, so `other` has its strands
// together.
pub proof fn has_the_pieces_of(
  other: Joining,
  one: Joining,
  strands: [Strand],
  links: [Link],
  picks: [Pick],
  method: Method,
) {
  require one.pieces.size == strands.size and other.pieces.size == strands.size
  require every join in one.joins { join.is_founded(strands, links, picks, method) }
  require every sides: List<Bool> {
    if is_clean_cut(sides, strands.size, one.joins) { one.keeps_apart(sides) }
  }

  require other.joins_every_overlap(strands) and other.joins_what_she_linked(strands, links)
  claim every a in 0..strands.size {
    every b in 0..strands.size {
      if one.pieces[a] == one.pieces[b] { other.pieces[a] == other.pieces[b] }
    }
  }

  prove every join in one.joins { other.pieces[join.earlier] == other.pieces[join.later] } by {
    if join.basis is :overlap(periods, _) {
      prove periods.size > 0
      prove both_cover(strands[join.earlier], strands[join.later], periods[0].period)
      prove both_cover(strands[join.later], strands[join.earlier], periods[0].period)
    }
  }

  prove every a in 0..strands.size {
    every b in 0..strands.size {
      if one.pieces[a] == one.pieces[b] { other.pieces[a] == other.pieces[b] }
    }
  } by {
    sides = other.pieces.map(piece => piece == other.pieces[a])
    prove is_clean_cut(sides, strands.size, one.joins)
  }
}
