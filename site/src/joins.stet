// A join is any way in which one strand could be scaled to another: an overlap, or a link that the
// analyst supplied. The page's wording sometimes calls either a link, but the code never does.
import ./link { Link }
import ./overlap { Method, Shared, both_cover, is_overlap_of, shared_periods }
import ./period { Period }
import ./pick { Pick }
import ./ratio { Ratio }
import ./strand { Strand }

// An overlap has all of the shared periods, and the analyst's pick if that gave its factor.
pub type Basis = overlap(List<Shared>, Pick?) | supplied(Link)

// `earlier` and `later` are positions among the strands. The earlier one's figures, times `factor`,
// are on the later one's scale.
pub data Join { earlier: Size, later: Size, factor: Ratio, basis: Basis }

pub fn Join.connects(self, a: Size, b: Size) -> Bool {
  (@earlier, @later) == (a, b) or (@earlier, @later) == (b, a)
}

pub fn Join.pick(self) -> read Pick? {
  :overlap(_, pick) = @basis else return none
  pick
}

// Whether its strands are on different sides, when each strand is put on one of two.
pub spec fn Join.crosses(self, sides: [Bool]) -> Bool { sides.get(@earlier) != sides.get(@later) }

pub spec fn Join.is_overlap_between(self, earlier: Int, later: Int) -> Bool {
  @earlier == earlier and @later == later and @basis is :overlap(_, _)
}

// Whether the two strands really share periods, or else the analyst really gave a link, and the
// factor is the one that follows from that.
pub spec fn Join.is_founded(
  self,
  strands: [Strand],
  links: [Link],
  picks: [Pick],
  method: Method,
) -> Bool {
  @earlier < strands.size and @later < strands.size and match @basis {
    :overlap(periods, none) =>
      is_overlap_of(periods, strands[@earlier], strands[@later]) and method.gives(@factor, periods)
    :overlap(periods, some(pick)) => picks.has(pick)
      and pick.ends(strands) == some((@earlier, @later))
      and is_overlap_of(periods, strands[@earlier], strands[@later])
      and pick.gives(@factor, periods)
    :supplied(link) => links.has(link)
      and ends_of(link, strands) == some((@earlier, @later))
      and strands[@earlier].includes(link.earlier)
      and strands[@later].includes(link.later)
      and link.gives(@factor, strands[@earlier], strands[@later])
  }
}

// Whether two strands have a join, if they share a period.
pub spec fn joins_any_overlap(
  joins: [Join],
  strands: [Strand],
  earlier: Size,
  later: Size,
) -> Bool {
  (any join in joins { join.is_overlap_between(earlier, later) })
    or every within: Period { not both_cover(strands[earlier], strands[later], within) }
}

// The two strands that a supplied link names, if both are there and it can be used.
pub spec fn ends_of(link: Link, strands: [Strand]) -> (Size, Size)? {
  earlier = try strands.find_where(strand => strand.includes(link.earlier))
  later = try strands.find_where(strand => strand.includes(link.later))
  if link.is_usable(strands[earlier], strands[later]) { (earlier, later) } else { none }
}

// Whether this is an overlap between strands that are closer together than the other two, or else
// as close and earlier.
pub spec fn Join.outranks(self, earlier: Int, later: Int) -> Bool {
  @basis is :overlap(_, _)
    and @earlier < @later
    and (@later - @earlier < later - earlier
      or (@later - @earlier == later - earlier and @earlier < earlier))
}

pub spec fn are_best_first(joins: [Join]) -> Bool {
  every at, join in joins {
    join.basis is :supplied(_)
      or every before in 0..at { joins[before].outranks(join.earlier, join.later) }
  }
}

// Whether the pick is for these two strands, and they still share one of its periods.
pub spec fn applies(pick: Pick, earlier: Size, later: Size, strands: [Strand]) -> Bool {
  pick.ends(strands) == some((earlier, later))
    and earlier < later
    and any within in pick.periods { both_cover(strands[earlier], strands[later], within) }
}

pub spec fn Join.is_from_one_of(self, picks: [Pick]) -> Bool {
  @basis is :overlap(_, some(pick)) and picks.has(pick)
}

// Whether the strands have a join, and it and all before it are from these picks.
pub spec fn leads_with(joins: [Join], earlier: Size, later: Size, picks: [Pick]) -> Bool {
  any at, join in joins {
    join.earlier == earlier
      and join.later == later
      and every before in 0..=at { joins[before].is_from_one_of(picks) }
  }
}

// A join for each pick that still has a shared period, in the picks' order.
pub fn picked(strands: [Strand], picks: [Pick]) -> List<Join> {
  claim every join in result {
    join.is_from_one_of(picks)
      and every method: Method { join.is_founded(strands, [], picks, method) }
  }

  claim every at, pick in picks {
    if pick.ends(strands) is some((earlier, later)) and applies(pick, earlier, later, strands) {
      leads_with(result, earlier, later, picks[..at + 1])
    }
  }

  var joins = List<Join>()
  for done, pick in picks {
    invariant every join in joins { join.is_from_one_of(picks[..done]) }
    invariant every at, past in picks[..done] {
      if past.ends(strands) is some((earlier, later)) and applies(past, earlier, later, strands) {
        leads_with(joins, earlier, later, picks[..at + 1])
      }
    }

    (earlier, later) = pick.ends(strands) else continue
    if earlier == later { continue }
    periods = shared_periods(strands[earlier], strands[later])
    factor = pick.factor(periods) else continue
    joins.push(Join { earlier, later, factor, basis: :overlap(periods, pick) })
  }

  joins
}

// The best joins come first: each strand's overlap with the next, then overlaps with those further
// on, and last the analyst's own. So evidence is never overruled by a link that she supplied.
pub fn candidates(strands: [Strand], links: [Link], method: Method) -> List<Join> {
  claim every join in result { join.is_founded(strands, links, [], method) }
  claim every later in 0..strands.size {
    every earlier in 0..later { joins_any_overlap(result, strands, earlier, later) }
  }

  claim every link in links {
    if ends_of(link, strands) is some((earlier, later)) {
      any join in result { join.earlier == earlier and join.later == later }
    }
  }

  claim are_best_first(result)

  var joins = List<Join>()
  for distance in 1..strands.size {
    for earlier in 0..strands.size - distance {
      invariant every join in joins { join.outranks(earlier, earlier + distance) }
      invariant every b in 0..strands.size {
        every a in 0..b {
          if b - a < distance or (b - a == distance and a < earlier) {
            joins_any_overlap(joins, strands, a, b)
          }
        }
      }

      later = earlier + distance
      periods = shared_periods(strands[earlier], strands[later])
      if periods.is_empty() { continue }
      joins.push(Join {
        earlier,
        later,
        factor: method.factor(periods),
        basis: :overlap(periods, none),
      })
    }
  }

  for link in links {
    earlier = strands.find_where(strand => strand.includes(link.earlier)) else continue
    later = strands.find_where(strand => strand.includes(link.later)) else continue
    factor = link.factor(strands[earlier], strands[later]) else continue
    joins.push(Join { earlier, later, factor, basis: :supplied(link) })
  }

  joins
}
