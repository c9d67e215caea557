// The rational numbers, for claims to be stated in. None of this is compiled.
//
// A Number has any size and is in lowest terms, so == compares values. How the code happens to
// write a fraction can't affect a claim that's about its Number.
import ./divisors { gcd }

pub spec type Number { pub readonly top: Int, pub readonly bottom: Int }
  where bottom > 0, gcd(top, bottom) == 1

// Is top / bottom.
pub spec fn Number.of(top: Int, bottom: Int) -> Number {
  opaque

  require bottom > 0

  proof divisors.gcd_divides(top, bottom)
  proof divisors.quotients_are_coprime(top, bottom)

  Number { top: top / gcd(top, bottom), bottom: bottom / gcd(top, bottom) }
}

// Whether the numerator and the denominator each have at most 63 bits.
pub spec fn Number.fits(self) -> Bool {
  opaque
  @top.abs() < 1 << 63 and @bottom < 1 << 63
}

pub spec fn Number.plus(self, other: Number) -> Number {
  opaque
  Number.of(@top * other.bottom + other.top * @bottom, @bottom * other.bottom)
}

pub spec fn Number.negated(self) -> Number {
  opaque
  Number.of(-@top, @bottom)
}

pub spec fn Number.minus(self, other: Number) -> Number { @plus(other.negated()) }

pub spec fn Number.times(self, other: Number) -> Number {
  opaque
  Number.of(@top * other.top, @bottom * other.bottom)
}

pub spec fn Number.squared(self) -> Number { @times(self) }

// Zero has no inverse, and is left as it is.
pub spec fn Number.inverse(self) -> Number {
  opaque
  if @top == 0 { self } else { Number.of(@bottom * sign(@top), @top.abs()) }
}

pub spec fn Number.over(self, other: Number) -> Number { @times(other.inverse()) }

pub spec fn Number.absolute(self) -> Number {
  if @top < 0 { @negated() } else { self }
}

// Is -1, 0 or 1, as self is less than, equal to or greater than the other.
pub spec fn Number.order(self, other: Number) -> Int {
  opaque

  claim -1 <= result <= 1

  sign(@top * other.bottom - other.top * @bottom)
}

pub spec fn sign(n: Int) -> Int {
  if n < 0 { -1 } else if n > 0 { 1 } else { 0 }
}

// The rest are laws: the schoolbook rules hold for fractions that aren't in lowest terms too.

pub proof fn lowest_terms(a: Int, b: Int) {
  require b > 0

  spec number = Number.of(a, b)
  claim number.top * gcd(a, b) == a and number.bottom * gcd(a, b) == b
  claim number.top * b == a * number.bottom and sign(number.top) == sign(a)

  divisors.gcd_divides(a, b)
}

pub proof fn in_lowest_terms(number: Number) {
  claim Number.of(number.top, number.bottom) == number
}

pub proof fn small_terms_fit(a: Int, b: Int) {
  require b > 0
  claim if a.abs() < 1 << 63 and b < 1 << 63 { Number.of(a, b).fits() }
}

pub proof fn long_top_overflows(a: Int, b: Int) {
  require 0 < b < 1 << 63
  claim if a.abs() >= 1 << 126 { not Number.of(a, b).fits() }
}

proof fn is_unique(a: Number, b: Number) {
  require a.top * b.bottom == b.top * a.bottom
  claim a == b

  divisors.divides_other_factor(a.bottom, a.top, b.bottom)
  divisors.divides_other_factor(b.bottom, b.top, a.bottom)
}

pub proof fn equal_quotients(a: Int, b: Int, c: Int, d: Int) {
  require b > 0, d > 0
  claim (Number.of(a, b) == Number.of(c, d)) == (a * d == c * b)

  lowest_terms(a, b)
  lowest_terms(c, d)
  if a * d == c * b { is_unique(Number.of(a, b), Number.of(c, d)) }
}

pub proof fn common_factor_cancels(a: Int, b: Int, factor: Int, c: Int, d: Int) {
  require d > 0, factor > 0, c == a * factor, d == b * factor
  claim b > 0 and Number.of(a, b) == Number.of(c, d)

  equal_quotients(a, b, c, d)
}

pub proof fn sum_of_quotients(a: Int, b: Int, c: Int, d: Int) {
  require b > 0, d > 0
  claim Number.of(a, b).plus(Number.of(c, d)) == Number.of(a * d + c * b, b * d)

  (x, y) = (Number.of(a, b), Number.of(c, d))
  lowest_terms(a, b)
  lowest_terms(c, d)
  equal_quotients(x.top * y.bottom + y.top * x.bottom, x.bottom * y.bottom, a * d + c * b, b * d)
}

pub proof fn product_of_quotients(a: Int, b: Int, c: Int, d: Int) {
  require b > 0, d > 0
  claim Number.of(a, b).times(Number.of(c, d)) == Number.of(a * c, b * d)

  (x, y) = (Number.of(a, b), Number.of(c, d))
  lowest_terms(a, b)
  lowest_terms(c, d)
  equal_quotients(x.top * y.top, x.bottom * y.bottom, a * c, b * d)
}

pub proof fn negated_quotient(a: Int, b: Int) {
  require b > 0
  claim Number.of(a, b).negated() == Number.of(-a, b)

  lowest_terms(a, b)
  equal_quotients(-Number.of(a, b).top, Number.of(a, b).bottom, -a, b)
}

pub proof fn inverse_of_quotient(a: Int, b: Int) {
  require a != 0, b > 0
  claim Number.of(a, b).inverse() == Number.of(if a < 0 { -b } else { b }, a.abs())

  x = Number.of(a, b)
  lowest_terms(a, b)
  equal_quotients(x.bottom * sign(x.top), x.top.abs(), if a < 0 { -b } else { b }, a.abs())
}

pub proof fn order_of_quotients(a: Int, b: Int, c: Int, d: Int) {
  require b > 0, d > 0
  claim Number.of(a, b).order(Number.of(c, d)) == sign(a * d - c * b)

  lowest_terms(a, b)
  lowest_terms(c, d)
}

pub proof fn stays_positive(a: Number, b: Number) {
  require a.top > 0, b.top > 0
  claim a.times(b).top > 0 and b.inverse().top > 0 and a.over(b).top > 0

  lowest_terms(a.top * b.top, a.bottom * b.bottom)
  lowest_terms(b.bottom, b.top)
  lowest_terms(a.top * b.inverse().top, a.bottom * b.inverse().bottom)
}

pub proof fn signs_multiply(a: Number, b: Number) {
  claim sign(a.times(b).top) == sign(a.top) * sign(b.top)

  lowest_terms(a.top * b.top, a.bottom * b.bottom)
}

pub proof fn square_is_added(total: Number, a: Number) {
  require total.top >= 0
  claim total.plus(a.squared()).top >= 0
}

pub proof fn inverse_is_undone(a: Number) {
  require a.top > 0
  claim a.inverse().inverse() == a

  inverse_of_quotient(a.bottom, a.top)
}

pub proof fn sum_is_undone(a: Number, b: Number) {
  claim a.plus(b).minus(b) == a and a.minus(b).plus(b) == a

  in_lowest_terms(a)
  opposites_cancel(a.top, a.bottom, b.top, b.bottom)
  opposites_cancel(a.top, a.bottom, -b.top, b.bottom)
}

proof fn opposites_cancel(a: Int, b: Int, c: Int, d: Int) {
  require b > 0, d > 0
  claim Number.of(a, b).plus(Number.of(c, d)).plus(Number.of(-c, d)) == Number.of(a, b)

  sum_of_quotients(a * d + c * b, b * d, -c, d)
  equal_quotients((a * d + c * b) * d - c * (b * d), b * d * d, a, b)
}

pub proof fn positive_quotient(a: Number, b: Number) {
  require b.top > 0
  claim a.over(b) == Number.of(a.top * b.bottom, a.bottom * b.top)

  in_lowest_terms(a)
  product_of_quotients(a.top, a.bottom, b.bottom, b.top)
}

// The factor for the way back fits if the one for the way there does, and undoes it.
pub proof fn factor_is_undone(a: Number, from: Number, to: Number) {
  require from.top > 0, to.top > 0
  claim to.over(from).fits() == from.over(to).fits()
  claim a.times(from.over(to)).times(to.over(from)) == a

  (p, q) = (from.top * to.bottom, from.bottom * to.top)
  positive_quotient(from, to)
  divisors.gcd_is_symmetric(p, q)
  in_lowest_terms(a)
  product_of_quotients(a.top, a.bottom, p, q)
  product_of_quotients(a.top * p, a.bottom * q, q, p)
  equal_quotients(a.top * p * q, a.bottom * q * p, a.top, a.bottom)
}

pub proof fn order_by_difference(a: Number, b: Number) {
  claim a.order(b) == sign(a.minus(b).top)

  in_lowest_terms(a)
  sum_of_quotients(a.top, a.bottom, -b.top, b.bottom)
}

pub proof fn order_is_reversed(a: Number, b: Number) {
  claim b.order(a) == -a.order(b) and a.negated().order(b.negated()) == b.order(a)

  order_of_quotients(-a.top, a.bottom, -b.top, b.bottom)
}

pub proof fn negation_is_undone(a: Number) {
  claim a.negated().negated() == a

  negated_quotient(-a.top, a.bottom)
}

// If a >= low, -b >= bound and low > -bound, then a > b.
pub proof fn bounds_give_order(a: Number, low: Number, b: Number, bound: Number) {
  require a.order(low) >= 0, b.negated().order(bound) >= 0, low.order(bound.negated()) > 0
  claim a.order(b) == 1 and b.order(a) == -1

  negation_is_undone(b)
  order_is_reversed(b.negated(), bound)
}

pub proof fn negation_fits(a: Number) {
  claim a.negated().fits() == a.fits()

  divisors.sign_is_ignored(a.top, a.bottom)
}

pub proof fn orders_agree(a: Number, b: Number, c: Number) {
  claim c.order(a) == -a.order(c) and c.order(b) == -b.order(c)
  claim if a.order(b) >= 0 { a.order(c) >= b.order(c) }
  claim if a.order(b) <= 0 { a.order(c) <= b.order(c) }
}

pub spec fn zero() -> Number { Number.of(0, 1) }

pub proof fn zero_adds_nothing(a: Number) { claim a.plus(zero()) == a }

pub proof fn scales_cancel(a: Number, from: Number, to: Number) {
  require to.top > 0
  claim a.times(from.over(to)).times(to) == a.times(from)

  (p, q) = (from.top * to.bottom, from.bottom * to.top)
  positive_quotient(from, to)
  in_lowest_terms(a)
  product_of_quotients(a.top, a.bottom, p, q)
  product_of_quotients(a.top * p, a.bottom * q, to.top, to.bottom)
  equal_quotients(
    a.top * p * to.top,
    a.bottom * q * to.bottom,
    a.top * from.top,
    a.bottom * from.bottom,
  )
}

pub proof fn units_keep_order(a: Number, b: Number, offset: Number, scale: Number) {
  require scale.top > 0
  claim a.plus(offset).times(scale).order(b.plus(offset).times(scale)) == a.order(b)

  sums_keep_order(a, b, offset)
  products_keep_order(a.plus(offset), b.plus(offset), scale)
}

proof fn sums_keep_order(a: Number, b: Number, c: Number) {
  claim a.plus(c).order(b.plus(c)) == a.order(b)

  (p, q) = (a.top * c.bottom + c.top * a.bottom, a.bottom * c.bottom)
  (r, s) = (b.top * c.bottom + c.top * b.bottom, b.bottom * c.bottom)
  order_of_quotients(p, q, r, s)
}

proof fn products_keep_order(a: Number, b: Number, c: Number) {
  require c.top > 0
  claim a.times(c).order(b.times(c)) == a.order(b)

  (p, q, r, s) = (a.top * c.top, a.bottom * c.bottom, b.top * c.top, b.bottom * c.bottom)
  order_of_quotients(p, q, r, s)
}

// A total gets one more term, over the same bottom as the earlier ones.
pub proof fn terms_add_up(total: Number, a: Int, b: Int, bottom: Int) {
  require bottom > 0
  claim total.plus(Number.of(a, bottom)).plus(Number.of(b, bottom))
    == total.plus(Number.of(a + b, bottom))

  (p, q) = (total.top, total.bottom)
  in_lowest_terms(total)
  sum_of_quotients(p, q, a, bottom)
  sum_of_quotients(p * bottom + a * q, q * bottom, b, bottom)
  sum_of_quotients(p, q, a + b, bottom)
  common_factor_cancels(
    p * bottom + (a + b) * q,
    q * bottom,
    bottom,
    (p * bottom + a * q) * bottom + b * (q * bottom),
    q * bottom * bottom,
  )
}

pub proof fn quotient_is_undone(a: Number, b: Number) {
  require b.top != 0
  claim a.over(b).times(b) == a

  (p, q) = (b.bottom * sign(b.top), b.top.abs())
  in_lowest_terms(a)
  in_lowest_terms(b)
  product_of_quotients(a.top, a.bottom, p, q)
  product_of_quotients(a.top * p, a.bottom * q, b.top, b.bottom)
  equal_quotients(a.top * p * b.top, a.bottom * q * b.bottom, a.top, a.bottom)
}

pub proof fn order_of_multiple(count: Int, step: Number, a: Number) {
  require step.top > 0

  spec steps = a.over(step)
  claim Number.of(count, 1).times(step).order(a) == sign(count * steps.bottom - steps.top)

  quotient_is_undone(a, step)
  products_keep_order(Number.of(count, 1), steps, step)
}

pub proof fn square_of_multiple(count: Int, a: Number, b: Number) {
  claim Number.of(count, 1).times(a).times(b).squared()
    == Number.of(count * count, 1).times(a.times(b).squared())

  (p, q) = (a.top * b.top, a.bottom * b.bottom)
  in_lowest_terms(a)
  in_lowest_terms(b)
  product_of_quotients(count, 1, a.top, a.bottom)
  product_of_quotients(count * a.top, a.bottom, b.top, b.bottom)
  product_of_quotients(count * p, q, count * p, q)
  product_of_quotients(p, q, p, q)
  product_of_quotients(count * count, 1, p * p, q * q)
}

pub proof fn sum_is_no_less(a: Number, b: Number) {
  require a.top >= 0, b.top >= 0
  claim a.plus(b).order(a) >= 0 and a.plus(b).order(b) >= 0

  (p, q) = (a.top * b.bottom + b.top * a.bottom, a.bottom * b.bottom)
  in_lowest_terms(a)
  order_of_quotients(p, q, a.top, a.bottom)
  order_of_quotients(p, q, b.top, b.bottom)
}

pub proof fn product_distributes(a: Number, b: Number, c: Number) {
  claim a.plus(b).times(c) == a.times(c).plus(b.times(c))

  (p, q) = (a.top * b.bottom + b.top * a.bottom, a.bottom * b.bottom)
  in_lowest_terms(c)
  product_of_quotients(p, q, c.top, c.bottom)
  sum_of_quotients(a.top * c.top, a.bottom * c.bottom, b.top * c.top, b.bottom * c.bottom)
  common_factor_cancels(
    p * c.top,
    q * c.bottom,
    c.bottom,
    a.top * c.top * (b.bottom * c.bottom) + b.top * c.top * (a.bottom * c.bottom),
    a.bottom * c.bottom * (b.bottom * c.bottom),
  )
}

pub proof fn terms_swap(a: Number, b: Number, c: Number) {
  claim a.plus(b).plus(c) == a.plus(c).plus(b) and a.plus(b) == b.plus(a)

  in_lowest_terms(b)
  in_lowest_terms(c)
  sum_of_quotients(a.top * b.bottom + b.top * a.bottom, a.bottom * b.bottom, c.top, c.bottom)
  sum_of_quotients(a.top * c.bottom + c.top * a.bottom, a.bottom * c.bottom, b.top, b.bottom)
}

pub proof fn sums_regroup(a: Number, b: Number, c: Number, d: Number) {
  claim a.plus(b).plus(c.plus(d)) == a.plus(c).plus(b.plus(d))

  terms_swap(c, d, a.plus(b))
  terms_swap(b, d, a.plus(c))
  terms_swap(a, b, c)
}

pub proof fn factors_swap(a: Number, b: Number, c: Number) {
  claim a.times(b).times(c) == a.times(c).times(b)

  in_lowest_terms(b)
  product_of_quotients(a.top * b.top, a.bottom * b.bottom, c.top, c.bottom)
  product_of_quotients(a.top * c.top, a.bottom * c.bottom, b.top, b.bottom)
}

pub proof fn products_regroup(a: Number, b: Number, c: Number, d: Number) {
  claim a.times(b).times(c.times(d)) == a.times(c).times(b.times(d))

  product_of_quotients(a.top * b.top, a.bottom * b.bottom, c.top * d.top, c.bottom * d.bottom)
  product_of_quotients(a.top * c.top, a.bottom * c.bottom, b.top * d.top, b.bottom * d.bottom)
}

pub proof fn one_more_time(a: Number, count: Int) {
  claim a.times(Number.of(count + 1, 1)) == a.times(Number.of(count, 1)).plus(a)
  claim a.times(zero()) == zero() and zero().times(a) == zero()

  in_lowest_terms(a)
  product_of_quotients(a.top, a.bottom, count, 1)
  product_of_quotients(a.top, a.bottom, count + 1, 1)
  sum_of_quotients(a.top * count, a.bottom, a.top, a.bottom)
  equal_quotients(
    a.top * (count + 1),
    a.bottom,
    a.top * count * a.bottom + a.top * a.bottom,
    a.bottom * a.bottom,
  )
  product_of_quotients(a.top, a.bottom, 0, 1)
  equal_quotients(0, a.bottom, 0, 1)
}
