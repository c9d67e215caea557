// Fractions of any size, worked out the schoolbook way. The tests take these as the truth, so this
// file calls nothing of the package's.
import big { Integer }

pub data Exact { top: Integer, bottom: Integer }

pub fn of(top: Int, bottom: Int = 1) -> Exact {
  lowest(Integer.from_int(top), Integer.from_int(bottom))
}

fn lowest(top: Integer, bottom: Integer) -> Exact {
  divisor = top.magnitude.gcd(bottom.magnitude).to_integer().mul_int(bottom.sign())
  Exact { top: quotient(top, divisor), bottom: quotient(bottom, divisor) }
}

fn quotient(a: Integer, b: Integer) -> Integer {
  a.div_rem_truncated(b)?.quotient else panic("a test divided by zero")
}

pub fn Exact.plus(self, other: Exact) -> Exact {
  lowest(@top.mul(other.bottom).add(other.top.mul(@bottom)), @bottom.mul(other.bottom))
}

pub fn Exact.minus(self, other: Exact) -> Exact { @plus(other.times(of(-1))) }

pub fn Exact.times(self, other: Exact) -> Exact {
  lowest(@top.mul(other.top), @bottom.mul(other.bottom))
}

pub fn Exact.over(self, other: Exact) -> Exact {
  lowest(@top.mul(other.bottom), @bottom.mul(other.top))
}

pub fn Exact.sign(self) -> Int { @top.sign() }

pub fn Exact.fits(self) -> Bool {
  @top.magnitude.bit_length() <= 63 and @bottom.magnitude.bit_length() <= 63
}
