// Exact arithmetic. Bytes times microseconds times a price outgrows every fixed-size integer, so
// quantities and amounts are big integers, and nothing on a bill can overflow.
part proofs/exact

import big { Nat }

pub fn whole(number: i128) -> Nat {
  require number >= 0
  claim result.value() == number

  big.Integer.from_i128(number).magnitude
}

pub fn product(a: i128, b: i128) -> Nat {
  require a >= 0, b >= 0
  claim result.value() == a * b

  whole(a).mul(whole(b))
}

// To keep it in lowest terms would slow every bill. So its fields are private, and all that it
// tells a caller goes by its value.
pub type Fraction { numerator: Nat, denominator: Nat } where not denominator.is_zero()

Fraction is Equal {
  fn equals(self, other: Self) -> Bool {
    claim result == (@over(other) == other.over(self))

    @compare(other) == 0
  }
}

pub fn Fraction.new(take numerator: Nat, take denominator: Nat) -> Fraction {
  require not denominator.is_zero()

  Fraction { numerator, denominator }
}

pub fn Fraction.zero() -> Fraction { Fraction { numerator: Nat.zero(), denominator: whole(1) } }

// Whether its value is top / bottom.
pub spec fn Fraction.is_worth(self, top: Int, bottom: Int) -> Bool {
  @numerator.value() * bottom == top * @denominator.value()
}

// The numerator that it would have over the product of the two denominators.
pub spec fn Fraction.over(self, other: Fraction) -> Int {
  @numerator.value() * other.denominator.value()
}

// That product.
pub spec fn Fraction.under(self, other: Fraction) -> Int {
  @denominator.value() * other.denominator.value()
}

// Two costs are equal just when they're the same amount, however each was worked out.
pub proof fn equal_just_by_value(a: Fraction, b: Fraction, x: Int, y: Int, unit: Int) {
  require a.is_worth(x, unit), b.is_worth(y, unit), unit > 0
  claim (a == b) == (x == y)
}

pub fn Fraction.add(take self, other: Fraction) -> Fraction {
  claim result.is_worth(@over(other) + other.over(self), @under(other))

  if @numerator.is_zero() { return other }  // Most of a bill's sums have only a term or two.
  Aligned { first, second, denominator } = aligned(self, other)
  Fraction { numerator: first.add(second), denominator }
}

// Returns none if `other` is larger.
pub fn Fraction.checked_sub(take self, other: Fraction) -> Fraction? {
  claim if result is some(difference) {
    difference.is_worth(@over(other) - other.over(self), @under(other))
  } else {
    @over(other) < other.over(self)
  }

  Aligned { first, second, denominator } = aligned(self, other)
  Fraction { numerator: try first.checked_sub(second), denominator }
}

// Two numerators over one denominator.
data Aligned { first: Nat, second: Nat, denominator: Nat }

// Uses the least common denominator. With the product, a running total would get longer, and
// slower, at every step.
fn aligned(take a: Fraction, b: Fraction) -> Aligned {
  claim result.denominator.value() > 0
  claim a.is_worth(result.first.value(), result.denominator.value())
  claim b.is_worth(result.second.value(), result.denominator.value())

  if a.denominator == b.denominator {
    return Aligned { first: a.numerator, second: b.numerator, denominator: a.denominator }
  }

  common = a.denominator.gcd(b.denominator)
  a_scale = without_factor(b.denominator, common)
  b_scale = without_factor(a.denominator, common)
  Aligned {
    first: a.numerator.mul(a_scale),
    second: b.numerator.mul(b_scale),
    denominator: a.denominator.mul(a_scale),
  }
}

fn without_factor(number: Nat, factor: Nat) -> Nat {
  claim result.value() * factor.value() == number.value()

  // `gcd` has no claims, so the proofs rest on this check.
  division = number.div_rem(factor) else panic("a common divisor isn't zero")
  if not division.remainder.is_zero() { panic("a common divisor leaves no remainder") }
  division.quotient
}

pub fn Fraction.is_less(self, other: Fraction) -> Bool {
  claim result == (@over(other) < other.over(self))

  @compare(other) < 0
}

// The result has the sign of `self` minus `other`.
fn Fraction.compare(self, other: Fraction) -> Int {
  @numerator.mul(other.denominator).compare(other.numerator.mul(@denominator))
}

// Returns the nearest number of steps, where `steps` of them make 1. A tie goes up.
pub fn Fraction.nearest(self, steps: Nat) -> Nat {
  // The result is at most half a step too high, and less than half a step too low.
  spec error = result.value() * @denominator.value() - @numerator.value() * steps.value()
  claim -@denominator.value() < 2 * error <= @denominator.value()

  division = @numerator.mul(steps).div_rem(@denominator) else panic("a denominator isn't zero")
  is_below_half = division.remainder.add(division.remainder).compare(@denominator) < 0
  if is_below_half { division.quotient } else { division.quotient.add(whole(1)) }
}

// Rounds to a number of decimal places, for display.
pub fn Fraction.to_fixed(self, places: Size) -> Text {
  with_point(@nearest(whole(10).pow(places)), places)
}

// Returns the numerator and the denominator. Zero is 0/1.
pub fn Fraction.lowest_terms(self) -> (Nat, Nat) {
  common = @numerator.gcd(@denominator)
  (without_factor(@numerator, common), without_factor(@denominator, common))
}

// Writes the exact value in lowest terms, as in "12", "1/3" or "12 1/3".
pub fn Fraction.mixed(self) -> Text {
  division = @numerator.div_rem(@denominator) else panic("a denominator isn't zero")
  if division.remainder.is_zero() { return "{division.quotient}" }

  (top, bottom) = Fraction(division.remainder, @denominator).lowest_terms()
  part = "{top}/{bottom}"
  if division.quotient.is_zero() { part } else { "{division.quotient} {part}" }
}

// An amount that can be paid, in hundredths of the currency.
pub data Money { cents: Nat }

pub Money is Shown {
  fn text(self) -> Text { with_point(@cents, 2) }
}

pub fn Fraction.to_money(self) -> Money { Money { cents: @nearest(whole(100)) } }

fn with_point(units: Nat, places: Size) -> Text {
  if places == 0 { return units.decimal() }
  digits = units.decimal().pad_start(places + 1, '0')
  point = digits.size - places
  "{digits[..point]}.{digits[point..]}"
}
