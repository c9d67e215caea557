import random
import ../tests/big_fraction { BigFraction }

type Operation = plus | minus | times | over

fn Ratio.truth(self) -> BigFraction { big_fraction.of(@top, @bottom) }

fn apply(operation: Operation, a: Ratio, b: Ratio) -> Ratio {
  match operation {
    :plus => a.plus(b)
    :minus => a.minus(b)
    :times => a.times(b)
    :over => a.over(b)
  }
}

fn expect_lowest(number: Ratio) {
  (lowest, truth) = (number.reduced(), number.truth())
  expect lowest.top == truth.top.to_int() and lowest.bottom == truth.bottom.to_int()
}

fn expect_exact(operation: Operation, a: Ratio, b: Ratio) {
  if operation == :over and b.top == 0 {
    expect apply(operation, a, b) fails :division_by_zero
    return
  }

  truth = match operation {
    :plus => a.truth().plus(b.truth())
    :minus => a.truth().minus(b.truth())
    :times => a.truth().times(b.truth())
    :over => a.truth().over(b.truth())
  }

  if truth.fits() {
    expect apply(operation, a, b).truth() == truth
    expect_lowest(apply(operation, a, b))
  } else {
    expect apply(operation, a, b) fails :overflow
  }
}

test "arithmetic is exact, or overflows if the lowest terms don't fit" (a: Ratio, b: Ratio) {
  for operation in Operation.all { expect_exact(operation, a, b) }
  expect a.compare(b) == a.truth().minus(b.truth()).sign()
}

test "arithmetic is exact or overflows at the ends of the range" {
  edges = [1, 2, 1 << 62, largest - 1, largest]
  a = Ratio { top: each(-largest, -1, 0, 1 << 62, largest), bottom: each(1, 1 << 62, largest) }
  for top in edges {
    for bottom in edges {
      for operation in Operation.all { expect_exact(operation, a, Ratio { top, bottom }) }
    }
  }
}

// Generated numbers seldom share large factors, as measurements in related units do.
fn smooth_number(edit rng: random.Rng) -> Int {
  var product = 1
  for _ in 0..rng.below(40) {
    product = product.checked_mul([2, 2, 3, 5, 10, 127, 65_537][rng.below(7)]) else break
  }

  product
}

test "arithmetic is exact or overflows where large factors cancel" (seed: u32) {
  var rng = random.new(seed)
  for _ in 0..10 {
    a = Ratio { top: -smooth_number(edit rng), bottom: smooth_number(edit rng) }
    b = Ratio { top: smooth_number(edit rng), bottom: smooth_number(edit rng) }
    for operation in Operation.all { expect_exact(operation, a, b) }
  }
}

test "a running total's denominator stops growing" {
  var total = Ratio { top: 0, bottom: 1 }
  for i in 0..1000 {
    total = total.plus(Ratio { top: 1, bottom: [1000, 250, 8, 10][i % 4] })
  }

  expect total == Ratio { top: 57_500, bottom: 1000 }
}

test "a number is reduced whatever powers of two and five it has" {
  for fives in 0..=27 {
    for twos in [0, 1, 17, 62] {
      for other in [1, 3, 127] {
        bottom = 5.pow(fives).checked_mul(1 << twos)?.checked_mul(other) else continue
        for top in [0, -1, 381, -24 * 5.pow(13), 5.pow(27), -(1 << 62), bottom] {
          expect_lowest(Ratio { top, bottom })
        }
      }
    }
  }
}

test "a running total keeps the factors that its terms need" {
  (a, b) = (Ratio { top: 1, bottom: 3 << 40 }, Ratio { top: 1, bottom: 5 << 40 })
  expect a.plus(b) == Ratio { top: 8, bottom: 15 << 40 }
}
