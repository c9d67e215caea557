// Whole numbers of any size. Nearly all that the machine meets fit in 128 bits, and those need no
// memory of their own.
import big { Integer }
import ./direction { Direction, picks_one }
import ./spec/arithmetic { Number }

// A number that's held as `large` may be small too.
pub type Whole = small(i128) | large(Integer)

pub spec fn Whole.value(self) -> Int {
  match self {
    :small(number) => number
    :large(number) => number.value()
  }
}

fn Whole.integer(self) -> Integer {
  claim result.value() == @value()

  match self {
    :small(number) => Integer.from_i128(number)
    :large(number) => number
  }
}

pub inline fn Whole.to_i128(self) -> i128? {
  claim if result is some(number) { number == @value() } else { @value().abs() >= 1 << 127 }

  match self {
    :small(number) => number
    :large(number) => number.to_i128()
  }
}

pub inline fn Whole.equals(self, other: Whole) -> Bool {
  claim result == (@value() == other.value())

  if self is :small(a) and other is :small(b) { return a == b }
  @integer().compare(other.integer()) == 0
}

pub inline fn Whole.plus(self, other: Whole) -> Whole {
  claim result.value() == @value() + other.value()

  if self is :small(a) and other is :small(b) and a.checked_add(b) is some(sum) {
    return :small(sum)
  }

  :large(@integer().add(other.integer()))
}

pub inline fn Whole.times(self, other: Whole) -> Whole {
  claim result.value() == @value() * other.value()

  if self is :small(a) and other is :small(b) and a.checked_mul(b) is some(product) {
    return :small(product)
  }

  :large(@integer().mul(other.integer()))
}

pub fn Whole.divided(self, divisor: Whole, direction: Direction) -> Whole {
  proved require divisor.value() > 0
  claim result.value() == direction.rounded(Number.of(@value(), divisor.value()))

  if self is :small(a) and divisor is :small(b) { return :small(direction.divide(a, b)) }
  quotient = @integer().div_rounded(divisor.integer(), direction.mode()) else never
  proof picks_one(direction, quotient.value(), @value(), divisor.value())
  :large(quotient)
}

// The square root, rounded down.
pub fn Whole.root(self) -> Whole {
  proved require @value() >= 0
  claim result.value() >= 0 and result.value() * result.value() <= @value()
  claim @value() < (result.value() + 1) * (result.value() + 1)

  if @to_i128() is some(number) and Int.of(number) is some(short) { return :small(short.isqrt()) }

  // The library's root isn't proved, so it's checked.
  square = @integer()
  found = square.magnitude.sqrt().to_integer()
  next = found.add_int(1)
  if found.mul(found).compare(square) > 0 or next.mul(next).compare(square) <= 0 {
    panic("a whole number's square root is wrong")
  }

  :large(found)
}
