// Greatest common divisors of numbers of any size, for proofs. None of this is compiled.

pub spec fn gcd(a: Int, b: Int) -> Int {
  opaque

  decreases b.abs()
  claim result >= 0 and (result == 0) == (a == 0 and b == 0)

  if b == 0 { a.abs() } else { gcd(b, a % b) }
}

pub spec fn divides(d: Int, n: Int) -> Bool { d > 0 and n % d == 0 }

// Bézout's numbers, which show that every common divisor divides the greatest.
spec fn bezout(a: Int, b: Int) -> (Int, Int) {
  opaque

  decreases b.abs()
  claim a * result.0 + b * result.1 == gcd(a, b)

  if b == 0 {
    return (if a < 0 { -1 } else { 1 }, 0)
  }

  (x, y) = bezout(b, a % b)
  (y, x - a / b * y)
}

pub proof fn multiple_is_divided(d: Int, quotient: Int, n: Int) {
  require d > 0, n == quotient * d
  claim divides(d, n) and n / d == quotient
}

pub proof fn divides_sum(d: Int, a: Int, x: Int, b: Int, y: Int) {
  require divides(d, a), divides(d, b)
  claim divides(d, a * x + b * y)
}

pub proof fn divides_is_transitive(a: Int, b: Int, c: Int) {
  require divides(a, b), divides(b, c)
  claim divides(a, c)
}

pub proof fn gcd_divides(a: Int, b: Int) {
  require a != 0 or b != 0
  decreases b.abs()
  claim divides(gcd(a, b), a) and divides(gcd(a, b), b)

  if b != 0 { gcd_divides(b, a % b) }
}

pub proof fn gcd_is_greatest(d: Int, a: Int, b: Int) {
  require divides(d, a), divides(d, b)
  claim divides(d, gcd(a, b))

  divides_sum(d, a, bezout(a, b).0, b, bezout(a, b).1)
}

pub proof fn divisor_is_no_larger(d: Int, n: Int) {
  require divides(d, n), n > 0
  claim d <= n
}

// Euclid's lemma.
pub proof fn divides_other_factor(d: Int, a: Int, b: Int) {
  require divides(d, a * b), gcd(a, d) == 1
  claim divides(d, b)

  divides_sum(d, a * b, bezout(a, d).0, d, b * bezout(a, d).1)
}

pub proof fn quotients_are_coprime(a: Int, b: Int) {
  require a != 0 or b != 0

  spec g = gcd(a, b)
  claim gcd(a / g, b / g) == 1

  gcd_divides(a, b)
  (x, y) = bezout(a, b)
  prove a / g * x + b / g * y == 1
  divides_sum(gcd(a / g, b / g), a / g, x, b / g, y)
}

pub proof fn int_gcd_is_gcd(a: Int, b: Int) {
  require a.abs() <= Int.max_value(), 0 <= b <= Int.max_value(), a != 0 or b != 0
  claim a.gcd(b) == gcd(a, b)

  gcd_divides(a, b)
  gcd_is_greatest(a.gcd(b), a, b)
}

// Two divisors of each other are equal.
pub proof fn is_gcd(d: Int, a: Int, b: Int) {
  require b > 0, divides(d, a), divides(d, b), divides(gcd(a, b), d)
  claim d == gcd(a, b)

  gcd_is_greatest(d, a, b)
}

pub proof fn gcd_is_symmetric(a: Int, b: Int) {
  require a > 0, b > 0
  claim gcd(a, b) == gcd(b, a)
}

pub proof fn sign_is_ignored(a: Int, b: Int) {
  require b > 0
  claim gcd(a.abs(), b) == gcd(a, b)

  gcd_divides(a.abs(), b)
  gcd_is_greatest(gcd(a, b), a.abs(), b)
  is_gcd(gcd(a.abs(), b), a, b)
}

// Taking a prime out of n leaves each divisor that doesn't have that prime.
pub proof fn survives(d: Int, n: Int, prime: Int) {
  require prime == 2 or prime == 3 or prime == 5, divides(d, n), n % prime == 0, d % prime != 0
  claim divides(d, n / prime)

  gcd_divides(prime, d)
  divides_other_factor(d, prime, n / prime)
}

pub proof fn survives_power(d: Int, n: Int, prime: Int, count: Int) {
  require prime == 2 or prime == 3 or prime == 5, count >= 0, d % prime != 0
  require divides(d, n * prime.power(count))
  decreases count
  claim divides(d, n)

  if count > 0 {
    survives(d, n * prime.power(count), prime)
    survives_power(d, n, prime, count - 1)
  }
}
