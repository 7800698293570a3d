// Exact positive fractions. Every factor and index value is one, so nothing is rounded until it's
// shown, however many fragments it has been scaled through.
import big { Nat }
import ./fraction { Fraction, average, total, whole }

pub type Ratio { pub readonly top: Nat, pub readonly bottom: Nat }
  claim @top.value() > 0 and @bottom.value() > 0

pub fn Ratio.new(top: Int, bottom: Int) -> Ratio {
  require top > 0, bottom > 0
  claim result.top.value() == top and result.bottom.value() == bottom

  Ratio { top: Nat.from_u64(u64(top)), bottom: Nat.from_u64(u64(bottom)) }
}

pub spec fn Ratio.exact(self) -> Fraction {
  Fraction { top: @top.value(), bottom: @bottom.value() }
}

// Whether this is the number `top / bottom`.
pub spec fn Ratio.is_fraction(self, top: Int, bottom: Int) -> Bool {
  @top.value() * bottom == top * @bottom.value()
}

// Whether this is the number `a * b`.
pub spec fn Ratio.is_product(self, a: Ratio, b: Ratio) -> Bool {
  @is_fraction(a.top.value() * b.top.value(), a.bottom.value() * b.bottom.value())
}

// The same, written just as `times` writes it.
pub spec fn Ratio.is_written_product(self, a: Ratio, b: Ratio) -> Bool {
  @top.value() == a.top.value() * b.top.value()
    and @bottom.value() == a.bottom.value() * b.bottom.value()
}

pub fn Ratio.times(self, other: Ratio) -> Ratio {
  claim result.is_written_product(self, other)

  Ratio { top: @top.mul(other.top), bottom: @bottom.mul(other.bottom) }
}

pub fn Ratio.over(self, other: Ratio) -> Ratio {
  claim result.top.value() == @top.value() * other.bottom.value()
  claim result.bottom.value() == @bottom.value() * other.top.value()

  Ratio { top: @top.mul(other.bottom), bottom: @bottom.mul(other.top) }
}

pub fn Ratio.plus(self, other: Ratio) -> Ratio {
  claim result.is_fraction(
    @top.value() * other.bottom.value() + other.top.value() * @bottom.value(),
    @bottom.value() * other.bottom.value(),
  )

  // Sums aren't reduced, so this keeps a sum over one fragment from growing.
  if @bottom.compare(other.bottom) == 0 {
    return Ratio { top: @top.add(other.top), bottom: copy @bottom }
  }

  Ratio {
    top: @top.mul(other.bottom).add(other.top.mul(@bottom)),
    bottom: @bottom.mul(other.bottom),
  }
}

pub fn Ratio.is_below(self, other: Ratio) -> Bool {
  claim result == (@top.value() * other.bottom.value() < other.top.value() * @bottom.value())

  @top.mul(other.bottom).compare(other.top.mul(@bottom)) < 0
}

// How far this is above or below 1. It's none for 1 itself, since a Ratio can't be zero.
pub fn Ratio.distance_from_one(self) -> Ratio? {
  claim (result is none) == (@top.value() == @bottom.value())
  claim if result is some(distance) {
    distance.is_fraction((@top.value() - @bottom.value()).abs(), @bottom.value())
  }

  top = @top.checked_sub(@bottom) else @bottom.checked_sub(@top) else panic("one is the larger")
  if top.is_zero() { return none }
  Ratio { top, bottom: copy @bottom }
}

// The same number, in its lowest terms.
pub fn Ratio.reduced(self) -> Ratio {
  claim result.is_fraction(@top.value(), @bottom.value())

  common = @top.gcd(@bottom)
  Ratio { top: divide_exactly(@top, common), bottom: divide_exactly(@bottom, common) }
}

// The library's `gcd` isn't proved, so its answer is checked here.
fn divide_exactly(number: Nat, divisor: Nat) -> Nat {
  claim result.value() * divisor.value() == number.value()

  division = number.div_rem(divisor) else panic("a common divisor isn't zero")
  if not division.remainder.is_zero() { panic("a common divisor leaves no remainder") }
  division.quotient
}

// Scaling two numbers by the same factor leaves the movement between them as it was.
pub proof fn scaling_keeps_movement(
  movement: Ratio,
  a: Ratio,
  b: Ratio,
  factor: Ratio,
  scaled_a: Ratio,
  scaled_b: Ratio,
) {
  require a.is_product(movement, b)
  require scaled_a.is_written_product(a, factor) and scaled_b.is_written_product(b, factor)
  claim scaled_a.is_product(movement, scaled_b)
}

pub fn mean(ratios: [Ratio]) -> Ratio {
  require not ratios.is_empty()
  spec terms = ratios.map(ratio => ratio.exact())
  claim result.exact().equals(average(terms))

  var sum = copy ratios[0]
  for at in 1..ratios.size {
    invariant sum.exact().equals(total(terms[..at]))

    spec before = sum.exact()
    sum = sum.plus(ratios[at])
    proof fraction.plus_keeps_equals(before, total(terms[..at]), terms[at])
    prove total(terms[..at + 1]) == total(terms[..at]).plus(terms[at])
    proof fraction.equals_chains(sum.exact(), before.plus(terms[at]), total(terms[..at + 1]))
  }

  sum.over(Ratio(ratios.size, 1))
}

// The nearest float, for drawing.
pub fn Ratio.to_float(self) -> F64 {
  @top.to_integer().divide_to_float(@bottom.to_integer()) else F64.max_value()
}

// The nearest whole number, with a half rounded up.
pub fn Ratio.rounded(self) -> Nat {
  spec bottom = @bottom.value()
  claim (2 * result.value() - 1) * bottom <= 2 * @top.value() < (2 * result.value() + 1) * bottom

  division = @top.add(@top).add(@bottom).div_rem(@bottom.add(@bottom))
    else panic("a ratio's bottom isn't zero")
  division.quotient
}

// The decimal digits, with a half rounded up.
pub fn Ratio.to_fixed(self, places: Size) -> Text {
  require places > 0

  scaled = Ratio { top: @top.mul(Nat.from_u64(10).pow(places)), bottom: copy @bottom }
  with_point(scaled.rounded(), places)
}

// The digits of a whole number, with the last `places` of them after a decimal point.
pub fn with_point(number: Nat, places: Size) -> Text {
  require places > 0

  digits = number.decimal().pad_start(places + 1, '0')
  point = digits.size - places
  "{digits[..point]}.{digits[point..]}"
}
