// The machine's working numbers: exact fractions that needn't be in lowest terms.
//
// Finding a common divisor costs many times what the arithmetic does, so it's put off until a
// result wouldn't fit otherwise. That never shows, since an operation overflows only if its result
// doesn't fit in lowest terms either.
import ./problem { Problem }
import ./spec/arithmetic { Number }
import ./spec/divisors { divides, gcd }

part proofs/ratio

const largest = 0x7fff_ffff_ffff_ffff

// The lowest Int is left out, so that every number can be negated and inverted.
pub type Numerator = Int where -largest <= it
pub type Denominator = Int where 1 <= it

pub data Ratio { top: Numerator, bottom: Denominator }

pub spec fn Ratio.number(self) -> Number {
  claim result.fits()

  proof arithmetic.small_terms_fit(@top, @bottom)

  Number.of(@top, @bottom)
}

pub inline fn Ratio.plus(self, other: Ratio) -> Ratio {
  spec sum = @number().plus(other.number())
  claim if sum.fits() { succeeds and result.number() == sum } else { fails :overflow }

  // These two cover most constants and most amounts from one instrument, with no division.
  if @bottom == other.bottom and small_sum(@top, other.top) is some(top) {
    proof is_sum(top, @bottom, self, other)
    return Ratio { top, bottom: @bottom }
  }

  if other.bottom == 1 and plus_whole(self, other.top) is some(total) {
    proof is_sum(total.top, total.bottom, self, other)
    return total
  }

  if @bottom == 1 and plus_whole(other, @top) is some(total) {
    proof is_sum(total.top, total.bottom, self, other)
    return total
  }

  any_sum(self, other)
}

inline fn plus_whole(number: Ratio, whole: Numerator) -> Ratio? {
  Ratio { ..number, top: try small_sum(number.top, try whole.checked_mul(number.bottom)) }
}

inline fn small_sum(a: Int, b: Int) -> Numerator? { Numerator.of(try a.checked_add(b)) }

fn any_sum(a: Ratio, b: Ratio) -> Ratio {
  spec sum = a.number().plus(b.number())
  claim if sum.fits() { succeeds and result.number() == sum } else { fails :overflow }

  // A running total soon has a denominator that those of all its terms divide. Keeping that one
  // stops it from growing with each term.
  (wide, narrow) = if a.bottom >= b.bottom { (a, b) } else { (b, a) }
  multiple = wide.bottom / narrow.bottom
  if multiple * narrow.bottom == wide.bottom {
    proof is_sum(wide.top + narrow.top * multiple, wide.bottom, a, b)
    return fit(i128(wide.top) + i128(narrow.top) * multiple, wide.bottom)
  }

  top = i128(a.top) * b.bottom + i128(b.top) * a.bottom
  bottom = i128(a.bottom) * b.bottom
  proof is_sum(top, bottom, a, b)
  if fits(top, bottom) { Ratio { top: Int(top), bottom: Int(bottom) } } else { large_sum(a, b) }
}

// Adds over the least common denominator. Reducing a running total any further would lose factors
// that its next term is likely to bring back.
fn large_sum(a: Ratio, b: Ratio) -> Ratio {
  spec sum = a.number().plus(b.number())
  claim if sum.fits() { succeeds and result.number() == sum } else { fails :overflow }

  shared = a.bottom.gcd(b.bottom)
  (a_multiple, b_multiple) = (b.bottom / shared, a.bottom / shared)
  proof is_sum(a.top * a_multiple + b.top * b_multiple, a.bottom * a_multiple, a, b)
  fit(i128(a.top) * a_multiple + i128(b.top) * b_multiple, i128(a.bottom) * a_multiple)
}

pub inline fn Ratio.minus(self, other: Ratio) -> Ratio {
  spec difference = @number().minus(other.number())
  claim if difference.fits() { succeeds and result.number() == difference } else { fails :overflow }

  @plus(other.negated())
}

pub inline fn Ratio.times(self, other: Ratio) -> Ratio {
  spec product = @number().times(other.number())
  claim if product.fits() { succeeds and result.number() == product } else { fails :overflow }

  proof arithmetic.product_of_quotients(@top, @bottom, other.top, other.bottom)
  if @top.checked_mul(other.top) is some(top)
      and top >= -largest
      and @bottom.checked_mul(other.bottom) is some(bottom) {
    return Ratio { top, bottom }
  }

  shrink(i128(@top) * other.top, i128(@bottom) * other.bottom)
}

// Like `times`. A conversion factor often undoes the denominator, or an earlier conversion, and
// cancelling that here leaves less to reduce.
pub inline fn Ratio.scaled(self, factor: Ratio) -> Ratio {
  spec product = @number().times(factor.number())
  claim if product.fits() { succeeds and result.number() == product } else { fails :overflow }

  if factor.top > 1 and @bottom % factor.top == 0 {
    proof cancel_across(@top, @bottom, factor.top, factor.bottom)
    return Ratio { top: @top, bottom: @bottom / factor.top }.times(Ratio { ..factor, top: 1 })
  }

  @times(factor)
}

pub inline fn Ratio.over(self, other: Ratio) -> Ratio {
  spec quotient = @number().over(other.number())
  claim if other.number().top == 0 {
    fails :division_by_zero
  } else if quotient.fits() {
    succeeds and result.number() == quotient
  } else {
    fails :overflow
  }

  @times(other.inverse())
}

pub fn Ratio.negated(self) -> Ratio {
  claim result.number() == @number().negated()

  proof arithmetic.negated_quotient(@top, @bottom)
  Ratio { top: -@top, bottom: @bottom }
}

pub fn Ratio.inverse(self) -> Ratio {
  claim if @number().top == 0 {
    fails :division_by_zero
  } else {
    succeeds and result.number() == @number().inverse()
  }

  if @top == 0 { fail Problem.division_by_zero }
  proof arithmetic.inverse_of_quotient(@top, @bottom)
  Ratio { top: if @top < 0 { -@bottom } else { @bottom }, bottom: @top.abs() }
}

// Returns -1, 0 or 1, as self is less than, equal to or greater than the other.
pub fn Ratio.compare(self, other: Ratio) -> Int {
  claim result == @number().order(other.number())

  proof arithmetic.order_of_quotients(@top, @bottom, other.top, other.bottom)
  left = i128(@top) * other.bottom
  right = i128(other.top) * @bottom
  Int(left > right) - Int(left < right)
}

// The same number in lowest terms. Measurements are decimals, so a denominator is mostly twos and
// fives. Those are dealt with by shifts and multiplications, which leaves Euclid little to do.
pub fn Ratio.reduced(self) -> Ratio {
  claim gcd(result.top, result.bottom) == 1
  claim result.number() == @number() by {
    arithmetic.equal_quotients(result.top, result.bottom, @top, @bottom)
  }

  twos = (@top | @bottom).trailing_zeros()
  var top = @top >> twos, bottom = @bottom >> twos
  prove (top << twos) == @top and (bottom << twos) == @bottom
  while top % 5 == 0 and bottom % 5 == 0 {
    invariant bottom > 0 and divides(bottom, @bottom) and (top % 2 != 0 or bottom % 2 != 0)

    (top, bottom) = (top / 5, bottom / 5)
  }

  // What they still have in common has no twos or fives.
  spec common = gcd(top, bottom)
  proof lacks_prime(top, bottom, 2)
  proof lacks_prime(top, bottom, 5)
  proof divisors.gcd_divides(top, bottom)

  odd = @bottom >> @bottom.trailing_zeros()
  if odd == power_of_five_by_width[odd.bit_width()] {
    proof survives_shift(common, @bottom)
    proof is_not_in_power_of_five(common, odd.bit_width())
    return Ratio { top, bottom }
  }

  rest = without_twos_and_fives(bottom)
  proof divisors.divisor_is_no_larger(common, bottom)
  prove divides(common, rest)
  if rest == 1 { return Ratio { top, bottom } }
  divisor = top.gcd(rest)
  proof divisors.is_gcd(divisor, top, bottom)
  proof divisors.quotients_are_coprime(top, bottom)
  proof cancel(self, top, bottom, divisor)
  Ratio { top: top / divisor, bottom: bottom / divisor }
}

// No two powers of five have the same number of bits. A width that none has gets a smaller one.
const power_of_five_by_width: List<Int> = List.filled_by(64, width => {
  var power = 1
  while power.checked_mul(5) is some(next) and next.bit_width() <= width { power = next }
  power
})

fn without_twos_and_fives(number: Denominator) -> Denominator {
  claim number % result == 0 and keeps_other_primes(number, result)

  var rest = u64(number >> number.trailing_zeros())
  proof take_twos(number)
  while rest % 390_625 == 0 {
    proof take_fives(number, rest, 8)
    rest /= 390_625
  }

  proof take_fives(number, rest, 4)
  if rest % 625 == 0 { rest /= 625 }
  proof take_fives(number, rest, 2)
  if rest % 25 == 0 { rest /= 25 }
  proof take_fives(number, rest, 1)
  if rest % 5 == 0 { rest /= 5 }
  Int(rest)
}

// Returns top / bottom, which is only reduced if it has to be.
pub inline fn fit(top: i128, bottom: i128) -> Ratio {
  require top > i128.min_value(), bottom > 0

  spec quotient = Number.of(top, bottom)
  claim if quotient.fits() { succeeds and result.number() == quotient } else { fails :overflow }

  if fits(top, bottom) { Ratio { top: Int(top), bottom: Int(bottom) } } else { shrink(top, bottom) }
}

fn fits(top: i128, bottom: i128) -> Bool { -largest <= top <= largest and bottom <= largest }

fn shrink(top: i128, bottom: i128) -> Ratio {
  require top > i128.min_value(), bottom > 0

  spec quotient = Number.of(top, bottom)
  claim if quotient.fits() { succeeds and result.number() == quotient } else { fails :overflow }

  // Dropping the twos that they share is usually enough, and takes no division.
  twos = (u64.wrap(top) | u64.wrap(bottom)).trailing_zeros()

  // Both low words end in that many zeros, so neither shift loses a bit.
  proof low_word_has_zeros(u64.wrap(top), u64.wrap(bottom), twos)
  proof shift_is_exact(top, twos)
  proof shift_is_exact(bottom, twos)
  if fits(top >> twos, bottom >> twos) {
    halved = Ratio { top: Int(top >> twos), bottom: Int(bottom >> twos) }
    proof arithmetic.equal_quotients(halved.top, halved.bottom, top, bottom)
    return halved.reduced()
  }

  divisor = wide_gcd(top.abs(), bottom)
  (small_top, small_bottom) = (top / divisor, bottom / divisor)
  proof divisors.sign_is_ignored(top, bottom)
  proof arithmetic.in_lowest_terms(quotient)

  // These are the lowest terms, so if they don't fit then no others would.
  prove small_top == quotient.top and small_bottom == quotient.bottom
  if not fits(small_top, small_bottom) { fail Problem.overflow }
  Ratio { top: Int(small_top), bottom: Int(small_bottom) }
}

// Takes Euclid's steps in 128 bits only until both numbers fit in 64.
fn wide_gcd(first: i128, second: i128) -> i128 {
  require first >= 0, second > 0

  claim result == gcd(first, second)

  var a = first, b = second
  while a > largest or b > largest {
    if b == 0 { return a }

    (a, b) = (b, a % b)
  }

  proof divisors.int_gcd_is_gcd(a, b)
  Int(a).gcd(Int(b))
}
