// Lemmas about the order of fractions, and about those that are whole numbers of the same parts.
part of exact

// Fractions that are whole numbers of the same parts add up as those numbers do.
pub proof fn sum_in_parts(a: Fraction, b: Fraction, sum: Fraction, x: Int, y: Int, unit: Int) {
  require a.is_worth(x, unit), b.is_worth(y, unit)
  require sum.is_worth(a.over(b) + b.over(a), a.under(b))
  claim sum.is_worth(x + y, unit)

  rescale(sum, a.over(b) + b.over(a), a.under(b), x + y, unit)
}

// They subtract as those numbers do, too.
pub proof fn difference_in_parts(
  a: Fraction,
  b: Fraction,
  difference: Fraction,
  x: Int,
  y: Int,
  unit: Int,
) {
  require a.is_worth(x, unit), b.is_worth(y, unit)
  require difference.is_worth(a.over(b) - b.over(a), a.under(b))
  claim difference.is_worth(x - y, unit)

  rescale(difference, a.over(b) - b.over(a), a.under(b), x - y, unit)
}

proof fn cross(a: Fraction, b: Fraction, x: Int, unit: Int) {
  require a.is_worth(x, unit)
  claim a.over(b) * unit == x * a.under(b)
}

proof fn rescale(a: Fraction, top: Int, bottom: Int, parts: Int, unit: Int) {
  require a.is_worth(top, bottom), bottom > 0, top * unit == parts * bottom
  claim a.is_worth(parts, unit)
}

pub proof fn order_in_parts(a: Fraction, b: Fraction, x: Int, y: Int, unit: Int) {
  about a.is_worth(x, unit), b.is_worth(y, unit)

  require a.is_worth(x, unit), b.is_worth(y, unit), unit > 0

  claim (a.over(b) < b.over(a)) == (x < y)

  cross(a, b, x, unit)
}

// Any third fraction is above the lower of two, or below the higher.
pub proof fn one_is_less(low: Fraction, other: Fraction, high: Fraction) {
  claim if low.over(high) < high.over(low) {
    low.over(other) < other.over(low) or other.over(high) < high.over(other)
  }

  spec o = other.denominator.value()
  spec h = high.denominator.value()
  prove if low.over(high) < high.over(low) { low.over(high) * o < high.over(low) * o }
  prove if not (low.over(other) < other.over(low)) { low.over(other) * h >= other.over(low) * h }
}

// Unlike a plain Int's, this count has no limit in an `every`.
pub spec data Parts { count: Int }

internal spec fn Fraction.has_parts(self, parts: Parts, unit: Int) -> Bool {
  @is_worth(parts.count, unit)
}

// Whether it's `more` parts larger than another, if that's a whole number of them.
internal spec fn Fraction.exceeds(self, other: Fraction, more: Int, unit: Int) -> Bool {
  every parts: Parts {
    if other.has_parts(parts, unit) { @is_worth(parts.count + more, unit) }
  }
}

pub proof fn grown_by(a: Fraction, b: Fraction, sum: Fraction, more: Int, unit: Int) {
  require b.is_worth(more, unit)
  require sum.is_worth(a.over(b) + b.over(a), a.under(b))
  claim sum.exceeds(a, more, unit)

  prove every parts: Parts {
    if a.has_parts(parts, unit) { sum.is_worth(parts.count + more, unit) }
  } by {
    sum_in_parts(a, b, sum, parts.count, more, unit)
  }
}
