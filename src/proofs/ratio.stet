part of ratio

proof fn cancel(number: Ratio, top: Int, bottom: Int, divisor: Int) {
  require divisor > 0, top % divisor == 0, bottom % divisor == 0
  require number.top * bottom == top * number.bottom
  claim number.top * (bottom / divisor) == top / divisor * number.bottom
}

proof fn low_word_has_zeros(a: u64, b: u64, twos: Int) {
  require twos == (a | b).trailing_zeros()
  claim a % (1 << twos) == 0 and b % (1 << twos) == 0
}

proof fn shift_is_exact(number: i128, twos: Int) {
  require 0 <= twos <= 64, u64.wrap(number) % (1 << twos) == 0
  claim ((number >> twos) << twos) == number
}

proof fn is_sum(top: Int, bottom: Int, a: Ratio, b: Ratio) {
  require bottom > 0
  require top * (a.bottom * b.bottom) == (a.top * b.bottom + b.top * a.bottom) * bottom
  claim Number.of(top, bottom) == a.number().plus(b.number())

  arithmetic.sum_of_quotients(a.top, a.bottom, b.top, b.bottom)
  arithmetic.equal_quotients(top, bottom, a.top * b.bottom + b.top * a.bottom, a.bottom * b.bottom)
}

proof fn cancel_across(a: Int, b: Int, c: Int, d: Int) {
  require b > 0, d > 0, divides(c, b)
  claim b / c > 0
    and Number.of(a, b / c).times(Number.of(1, d)) == Number.of(a, b).times(Number.of(c, d))

  arithmetic.product_of_quotients(a, b / c, 1, d)
  arithmetic.product_of_quotients(a, b, c, d)
  arithmetic.equal_quotients(a, b / c * d, a * c, b * d)
}

pub proof fn lacks_prime(a: Int, b: Int, prime: Int) {
  require b > 0, prime > 0, a % prime != 0 or b % prime != 0
  claim gcd(a, b) % prime != 0

  divisors.gcd_divides(a, b)
  if gcd(a, b) % prime == 0 { divisors.divides_is_transitive(prime, gcd(a, b), a) }
}

pub proof fn survives_shift(kept: Int, number: Denominator) {
  require divides(kept, number), kept % 2 != 0

  spec odd = number >> number.trailing_zeros()
  claim divides(kept, odd) and divides(odd, number)

  twos = number.trailing_zeros()
  prove (odd << twos) == number
  shift_is_power(twos)
  divisors.survives_power(kept, odd, 2, twos)
}

// Each divisor of `number` that has no twos or fives divides `rest` too.
spec fn keeps_other_primes(number: Int, rest: Int) -> Bool {
  opaque

  every d: Int {
    if divides(d, number) and d % 2 != 0 and d % 5 != 0 { divides(d, rest) }
  }
}

proof fn take_twos(number: Denominator) {
  spec odd = number >> number.trailing_zeros()

  claim divides(odd, number) and keeps_other_primes(number, odd)

  survives_shift(1, number)
}

proof fn take_fives(number: Int, rest: Int, count: Int) {
  require count >= 0, divides(rest, number), keeps_other_primes(number, rest)

  spec power = 5.power(count)

  claim if rest % power == 0 {
    divides(rest / power, number) and keeps_other_primes(number, rest / power)
  }

  if rest % power == 0 {
    prove every d: Int {
      if divides(d, rest) and d % 5 != 0 { divides(d, rest / power) }
    } by {
      divisors.survives_power(d, rest / power, 5, count)
    }
  }
}

proof fn is_not_in_power_of_five(d: Int, width: Int) {
  require 0 <= width < 64, d % 5 != 0, divides(d, power_of_five_by_width[width])
  claim d == 1

  divisors.survives_power(d, 1, 5, 27)
}
