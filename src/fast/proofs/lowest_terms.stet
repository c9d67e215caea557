part of lowest_terms

spec fn common_part(amount: Ratio) -> Int { gcd(amount.top, amount.bottom) }

spec fn has_divisors_of(amount: Ratio, x: Int, y: Int) -> Bool {
  divides(common_part(amount), x) and divides(common_part(amount), y)
}

// Each divisor of `number` that has no twos, threes or fives divides `rest` too.
spec fn keeps_large_primes(number: Int, rest: Int) -> Bool {
  opaque
  every d: Int {
    if divides(d, number) and d % 2 != 0 and d % 3 != 0 and d % 5 != 0 { divides(d, rest) }
  }
}

// The number is a product of twos, threes and fives.
spec fn is_smooth(number: Int) -> Bool { keeps_large_primes(number, 1) }

proof fn odd_part_keeps_large_primes(number: Denominator) {
  spec odd = number >> number.trailing_zeros()
  claim keeps_large_primes(number, odd)

  prove every d: Int {
    if divides(d, number) and d % 2 != 0 { divides(d, odd) }
  } by {
    ratio.survives_shift(d, number)
  }
}

// A number that has `divisor` in common with the modulus has only `common` in common with the
// bottom, apart from twos.
spec fn is_shortcut(divisor: Int, common: Int, quotient: Int, bottom: Int) -> Bool {
  opaque
  is_smooth(bottom)
    and common == gcd(bottom, divisor)
    and common * quotient == bottom
    and (common % 27 != 0 or quotient % 3 != 0)
    and (common % 625 != 0 or quotient % 5 != 0)
}

proof fn table_has_gcd(table: RemainderTable, top: Numerator) {
  spec remainder = top.abs() % modulus
  claim small_divisors.get(table.indexes[remainder]) == gcd(top, modulus)

  divisors.sign_is_ignored(top, modulus)
}

// If both quotients had the prime, it would have shown in the remainder by the modulus.
proof fn one_lacks_prime(top: Int, bottom: Int, common: Int, quotient: Int, prime: Int) {
  require prime == 3 or prime == 5, bottom > 0
  require is_shortcut(gcd(top, modulus), common, quotient, bottom)
  claim divides(common, top) and divides(common, modulus)
  claim top / common % prime != 0 or quotient % prime != 0

  divisor = gcd(top, modulus)
  divisors.gcd_divides(bottom, divisor)
  divisors.divides_is_transitive(common, divisor, top)
  if top / common % prime == 0 and quotient % prime == 0 {
    more = common * prime
    divisors.multiple_is_divided(more, top / common / prime, top)
    has_room_for(common, prime)
    divisors.gcd_is_greatest(more, bottom, divisor)
  }
}

proof fn has_room_for(common: Int, prime: Int) {
  require (prime == 3 and common % 27 != 0) or (prime == 5 and common % 625 != 0)
  require divides(common, modulus)
  claim divides(common * prime, modulus)

  rest = modulus / common
  divisors.multiple_is_divided(rest, common, modulus)
  if rest % prime == 0 {
    // There's room for one more of the prime.
    divisors.multiple_is_divided(common * prime, rest / prime, modulus)
  } else if prime == 3 {
    divisors.survives_power(rest, 625, 3, 3)
    prove common == 27 * (625 / rest)
  } else {
    divisors.survives_power(rest, 27, 5, 4)
  }
}

proof fn shortcut_reduces(
  top: Numerator,
  bottom: Denominator,
  common: Int,
  quotient: Int,
  twos: Int,
) {
  require is_shortcut(gcd(top, modulus), common, quotient, bottom)
  require twos == (top | bottom).trailing_zeros()

  spec above = (top / common) >> twos
  spec below = quotient >> twos
  claim common > 0
    and below > 0
    and gcd(above, below) == 1
    and Number.of(above, below) == Number.of(top, bottom)

  one_lacks_prime(top, bottom, common, quotient, 3)
  one_lacks_prime(top, bottom, common, quotient, 5)
  prove ((top >> twos) << twos) == top and ((bottom >> twos) << twos) == bottom
  prove (top >> twos) % 2 != 0 or (bottom >> twos) % 2 != 0
  shifts_commute(top, top >> twos, common, twos)
  divisors.multiple_is_divided(common, quotient, bottom)
  shifts_commute(bottom, bottom >> twos, common, twos)
  ratio.lacks_prime(above, below, 2)
  ratio.lacks_prime(above, below, 3)
  ratio.lacks_prime(above, below, 5)
  divisors.gcd_divides(above, below)
  divisors.multiple_is_divided(below, common << twos, bottom)
  divisors.divides_is_transitive(gcd(above, below), below, bottom)
  prove divides(gcd(above, below), 1)
  arithmetic.equal_quotients(above, below, top, bottom)
}

// Dividing by an odd divisor leaves a number's twos.
proof fn shifts_commute(n: Int, shifted: Int, odd: Int, twos: Int) {
  require 0 <= twos < 64, n == shifted << twos, divides(odd, n), odd % 2 != 0

  spec rest = (n / odd) >> twos
  claim n / odd == rest << twos and shifted == rest * odd

  shift_is_power(twos)
  divisors.survives_power(odd, shifted, 2, twos)
  divisors.multiple_is_divided(odd, (shifted / odd) << twos, n)
}
