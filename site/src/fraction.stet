// The arithmetic that claims are written in. It's the schoolbook kind, on numbers of any size, and
// shares no code with Ratio, which it's there to check.

pub spec data Fraction { top: Int, bottom: Int }

pub spec fn whole(number: Int) -> Fraction { Fraction { top: number, bottom: 1 } }

pub spec fn Fraction.is_positive(self) -> Bool { @top > 0 and @bottom > 0 }

// Nothing equals 0/0, so a claim can't hold just because something has been multiplied by zero.
pub spec fn Fraction.equals(self, other: Fraction) -> Bool {
  @bottom > 0 and other.bottom > 0 and @top * other.bottom == other.top * @bottom
}

pub spec fn Fraction.plus(self, other: Fraction) -> Fraction {
  Fraction { top: @top * other.bottom + other.top * @bottom, bottom: @bottom * other.bottom }
}

pub spec fn Fraction.times(self, other: Fraction) -> Fraction {
  Fraction { top: @top * other.top, bottom: @bottom * other.bottom }
}

pub spec fn Fraction.over(self, other: Fraction) -> Fraction {
  Fraction { top: @top * other.bottom, bottom: @bottom * other.top }
}

pub spec fn total(terms: [Fraction]) -> Fraction {
  claim if every term in terms { term.is_positive() } {
    result.bottom > 0 and result.top >= 0 and (terms.size == 0 or result.top > 0)
  }

  last = terms.last() else return whole(0)
  total(terms[..terms.size - 1]).plus(last)
}

pub spec fn average(terms: [Fraction]) -> Fraction { total(terms).over(whole(terms.size)) }

pub proof fn equals_chains(a: Fraction, b: Fraction, c: Fraction) {
  require a.equals(b) and b.equals(c)
  claim a.equals(c)
}

pub proof fn plus_keeps_equals(a: Fraction, b: Fraction, added: Fraction) {
  require a.equals(b) and added.is_positive()
  claim a.plus(added).equals(b.plus(added))
}

pub proof fn times_keeps_equals(a: Fraction, b: Fraction, factor: Fraction) {
  require a.equals(b) and factor.is_positive()
  claim a.times(factor).equals(b.times(factor)) and a.over(factor).equals(b.over(factor))
}

pub proof fn common_factor_cancels(a: Fraction, b: Fraction, factor: Fraction) {
  require a.is_positive() and b.is_positive() and factor.is_positive()
  claim a.times(factor).over(b.times(factor)).equals(a.over(b))
}

pub proof fn average_scales(terms: [Fraction], factor: Fraction) {
  require factor.is_positive() and terms.size > 0 and every term in terms { term.is_positive() }
  claim average(terms.map(term => term.times(factor))).equals(average(terms).times(factor))

  total_scales(terms, factor)
}

proof fn total_scales(terms: [Fraction], factor: Fraction) {
  require factor.is_positive() and every term in terms { term.is_positive() }
  claim total(terms.map(term => term.times(factor))).equals(total(terms).times(factor))

  if terms.last() is some(last) {
    rest = terms[..terms.size - 1]
    (scaled, scaled_rest) =
      (terms.map(term => term.times(factor)), rest.map(term => term.times(factor)))
    total_scales(rest, factor)
    prove total(scaled) == total(scaled_rest).plus(last.times(factor))
    plus_keeps_equals(total(scaled_rest), total(rest).times(factor), last.times(factor))
    equals_chains(
      total(scaled),
      total(rest).times(factor).plus(last.times(factor)),
      total(terms).times(factor),
    )
  }
}
