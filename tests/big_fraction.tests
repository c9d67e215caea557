// Fractions of any size, worked out the schoolbook way. The tests take these as the truth, so this
// file calls nothing of the package's.
import big { Integer }

pub data BigFraction { top: Integer, bottom: Integer }

pub fn of(top: Int, bottom: Int = 1) -> BigFraction {
  lowest(Integer.from_int(top), Integer.from_int(bottom))
}

fn lowest(top: Integer, bottom: Integer) -> BigFraction {
  divisor = top.magnitude.gcd(bottom.magnitude).to_integer().mul_int(bottom.sign())
  BigFraction { top: quotient(top, divisor), bottom: quotient(bottom, divisor) }
}

fn quotient(a: Integer, b: Integer) -> Integer {
  a.div_rem_truncated(b)?.quotient else panic("a test divided by zero")
}

pub fn BigFraction.plus(self, other: BigFraction) -> BigFraction {
  lowest(@top.mul(other.bottom).add(other.top.mul(@bottom)), @bottom.mul(other.bottom))
}

pub fn BigFraction.minus(self, other: BigFraction) -> BigFraction { @plus(other.times(of(-1))) }

pub fn BigFraction.times(self, other: BigFraction) -> BigFraction {
  lowest(@top.mul(other.top), @bottom.mul(other.bottom))
}

pub fn BigFraction.over(self, other: BigFraction) -> BigFraction {
  lowest(@top.mul(other.bottom), @bottom.mul(other.top))
}

pub fn BigFraction.sign(self) -> Int { @top.sign() }

pub fn BigFraction.fits(self) -> Bool {
  @top.magnitude.bit_length() <= 63 and @bottom.magnitude.bit_length() <= 63
}
