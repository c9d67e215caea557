// Fractions of any size, for claims to be stated in. None of this is compiled.

pub spec data Rational { top: Int, bottom: Int }

pub spec fn Rational.equals(self, other: Rational) -> Bool {
  @top * other.bottom == other.top * @bottom
}

pub spec fn Rational.plus(self, other: Rational) -> Rational {
  Rational { top: @top * other.bottom + other.top * @bottom, bottom: @bottom * other.bottom }
}

pub spec fn Rational.times(self, other: Rational) -> Rational {
  Rational { top: @top * other.top, bottom: @bottom * other.bottom }
}

// Is -1, 0 or 1, as self is less than, equal to or greater than the other.
pub spec fn Rational.order(self, other: Rational) -> Int {
  (left, right) = (@top * other.bottom, other.top * @bottom)
  if left < right { -1 } else if left > right { 1 } else { 0 }
}

pub spec fn Rational.is_valid(self) -> Bool { @bottom > 0 }

pub proof fn multiply_equals(a: Rational, b: Rational, factor: Rational) {
  require a.equals(b)
  claim a.times(factor).equals(b.times(factor))
}

// If a * p == b * q, then that still holds with equals in place of a and b.
pub proof fn replace_factors(
  a: Rational,
  p: Rational,
  b: Rational,
  q: Rational,
  new_a: Rational,
  new_b: Rational,
) {
  require a.is_valid(), p.is_valid(), b.is_valid(), q.is_valid()
  require a.times(p).equals(b.times(q)), new_a.equals(a), b.equals(new_b)
  claim new_a.times(p).equals(new_b.times(q))

  multiply_equals(new_a, a, p)
}

// If scaled == a * factor, and factor * to == from, then scaled * to == a * from.
pub proof fn scale_by_quotient(
  scaled: Rational,
  a: Rational,
  factor: Rational,
  from: Rational,
  to: Rational,
) {
  require a.is_valid(), factor.is_valid(), to.is_valid()
  require scaled.equals(a.times(factor)), factor.times(to).equals(from)
  claim scaled.times(to).equals(a.times(from))
}

// If sum == a + b, and b * scale == size, then sum * scale == a * scale + size.
pub proof fn scale_sum(sum: Rational, a: Rational, b: Rational, scale: Rational, size: Rational) {
  require a.is_valid(), b.is_valid(), scale.is_valid()
  require sum.equals(a.plus(b)), b.times(scale).equals(size)
  claim sum.times(scale).equals(a.times(scale).plus(size))
}

pub proof fn order_of_sums(a: Rational, b: Rational, term: Rational) {
  require term.is_valid()
  claim a.plus(term).order(b.plus(term)) == a.order(b)
}

pub proof fn order_of_products(a: Rational, b: Rational, factor: Rational) {
  require factor.top > 0, factor.is_valid()
  claim a.times(factor).order(b.times(factor)) == a.order(b)
}
