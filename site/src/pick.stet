// A pick is the periods that the analyst has chosen to match one overlap on.
import json { Json }
import ./overlap { Method, Shared }
import ./period { Period }
import ./ratio { Ratio }
import ./strand { Strand }

// `one` and `other` are fragments' ids, and each stands for the strand that it's an edition of.
// Either may be the later, since an edit can change which is.
pub data Pick { one: Int, other: Int, periods: List<Period>, reason: Text = "" }
  where periods.size > 0

pub Pick is Json

pub fn Pick.ends(self, strands: [Strand]) -> (Size, Size)? { ends_among(@one, @other, strands) }

// The positions of two fragments' strands, with the earlier first, if both are there.
pub fn ends_among(one: Int, other: Int, strands: [Strand]) -> (Size, Size)? {
  claim (result is not none)
    == (strands.any(it => it.includes(one)) and strands.any(it => it.includes(other)))
  claim if result is some((earlier, later)) {
    earlier <= later < strands.size
      and ((strands[earlier].includes(one) and strands[later].includes(other))
        or (strands[earlier].includes(other) and strands[later].includes(one)))
  }

  a = try strands.find_where(strand => strand.includes(one))
  b = try strands.find_where(strand => strand.includes(other))
  (min(a, b), max(a, b))
}

pub fn Pick.earliest(self) -> Period {
  @periods.min_by(it => it.start) else panic("a pick has a period")
}

pub fn Pick.periods_used(self, overlap: [Shared]) -> List<Shared> {
  overlap.filter(shared => @periods.has(shared.period))
}

// Whether the factor makes the two strands agree over those of her periods that they share. It
// doesn't use `periods_used`, so that a slip there can't pass.
pub spec fn Pick.gives(self, factor: Ratio, overlap: [Shared]) -> Bool {
  used = overlap.filter(shared => @periods.has(shared.period))
  used.size > 0 and factor.is_fraction(used.sum(it => it.later), used.sum(it => it.earlier))
}

// The factor that brings the earlier strand to the later one's level over her periods. It's none if
// they share none of them.
pub fn Pick.factor(self, overlap: [Shared]) -> Ratio? {
  claim (result is none) == every shared in overlap { not @periods.has(shared.period) }
  claim if result is some(factor) { @gives(factor, overlap) }

  used = @periods_used(overlap)
  if used.is_empty() { none } else { Method.whole.factor(used) }
}

// No periods that she could pick give a factor outside those that two of them give alone.
pub proof fn stays_between_extremes(pick: Pick, factor: Ratio, shared: [Shared]) {
  require pick.gives(factor, shared)
  claim if overlap.extremes(shared) returns (low, high) {
    shared[low].later * factor.bottom.value() <= factor.top.value() * shared[low].earlier
      and factor.top.value() * shared[high].earlier <= shared[high].later * factor.bottom.value()
  }

  if overlap.extremes(shared) returns (low, high) {
    totals_stay_between(shared.filter(it => pick.periods.has(it.period)), shared[low], shared[high])
  }
}

proof fn totals_stay_between(used: [Shared], low: Shared, high: Shared) {
  require every it in used { not it.is_below(low) and not high.is_below(it) }

  spec earlier = used.sum(it => it.earlier)
  spec later = used.sum(it => it.later)
  claim earlier >= used.size
  claim low.later * earlier <= later * low.earlier and later * high.earlier <= high.later * earlier

  if used.size > 0 { totals_stay_between(used[..used.size - 1], low, high) }
}
