// A link is what the analyst supplies to join two strands that don't overlap.
import json { Json }
import ./period { Period }
import ./ratio { Ratio }
import ./strand { Strand }

pub type Millionths = Decimal(6)

pub type Percent = Millionths where -100 < it <= 1_000_000
pub type Factor = Millionths where 0 < it <= 1_000_000

pub type Jump = same_base | change(Percent) | factor(Factor)

// `earlier` and `later` are fragments' ids, and each stands for the strand that it's an edition of.
// A change is from one named period to another, so it keeps its meaning if a fragment is lengthened
// later.
pub data Link { earlier: Int, from: Period, later: Int, to: Period, jump: Jump, note: Text }
pub Link is Json

const one = 1_000_000
const hundred_percent = 100 * one

// A change can only be used while both of its periods have figures of their own.
pub spec fn Link.is_usable(self, earlier: Strand, later: Strand) -> Bool {
  @jump is not :change(_)
    or (@from.interval == earlier.interval()
      and @to.interval == later.interval()
      and earlier.has(@from.start)
      and later.has(@to.start))
}

// Whether this is the factor that the analyst's link stands for.
pub spec fn Link.gives(self, factor: Ratio, earlier: Strand, later: Strand) -> Bool {
  @is_usable(earlier, later) and match @jump {
    :same_base => factor.is_fraction(1, 1)
    :factor(given) => factor.is_fraction(given.units, 1_000_000)
    // Once it's scaled, the earlier figure plus the change is the later figure.
    :change(percent) => earlier.reading_at(@from.start) is some(before)
      and later.reading_at(@to.start) is some(after)
      and factor.is_fraction(
        after.level * 100_000_000,
        before.level * (100_000_000 + percent.units),
      )
  }
}

// The factor that brings the earlier strand to the later one's level.
pub fn Link.factor(self, earlier: Strand, later: Strand) -> Ratio? {
  claim (result is not none) == @is_usable(earlier, later)
  claim if result is some(factor) { @gives(factor, earlier, later) }

  match @jump {
    :same_base => Ratio(1, 1)
    :factor(factor) => Ratio(factor.units, one)
    :change(percent) => {
      if @from.interval != earlier.interval() or @to.interval != later.interval() { return none }
      before = try earlier.reading_at(@from.start)
      after = try later.reading_at(@to.start)
      Ratio(after.level, before.level).over(Ratio(hundred_percent + percent.units, hundred_percent))
    }
  }
}
