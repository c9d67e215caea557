import gauge { Fraction, Quantity, Unit }
import sim
import gauge/units {
  celsius, delta_celsius, delta_fahrenheit, fahrenheit, inch, kelvin, millimeter,
}
import ./helpers { size_of }

fn converted(amount: Str, from: Unit, to: Unit) -> Text {
  "{Quantity.parse(amount, from).to(to).amount()}"
}

test converted {
  "1", inch, millimeter                   => "127/5"
  "1", millimeter, inch                   => "5/127"
  "68", fahrenheit, celsius               => "20"
  "-40", celsius, fahrenheit              => "-40"
  "20", celsius, kelvin                   => "5863/20"
  "0", kelvin, fahrenheit                 => "-45967/100"
  "20", delta_celsius, delta_fahrenheit   => "36"
  "9223372036854775807", celsius, celsius => "9223372036854775807"
}

test "a conversion that makes no sense, or doesn't fit, is refused" {
  expect converted("1", inch, kelvin) fails :different_dimensions(_, _)
  expect converted("20", celsius, delta_celsius) fails :reading_mixed_with_difference
  expect converted("20", delta_celsius, celsius) fails :reading_mixed_with_difference
  expect converted("1e18", inch, millimeter) fails :overflow
}

// A number of any width from 1 to 63 bits, so that some conversions fit and some don't.
fn any_positive() -> Int { 1 + Sim.below(Int.max_value() >> Sim.below(63)) }
fn any_small() -> Int { 1 + Sim.below(1 << Sim.below(12)) }

fn any_fraction(is_small: Bool) -> Fraction {
  if is_small {
    Fraction(any_small(), any_small())
  } else {
    Fraction(any_positive(), any_positive())
  }
}

fn any_signed(is_small: Bool) -> Fraction {
  size = any_fraction(is_small)
  Fraction(size.numerator * (Sim.below(3) - 1), size.denominator)
}

fn any_unit(is_reading: Bool, is_small: Bool) -> Unit {
  unit = Unit.base(:temperature).scaled(any_fraction(is_small))
  if is_reading { unit.readings(any_signed(is_small)) } else { unit }
}

test "there and back is the original, or overflows on the way there" (is_reading: Bool) {
  for _ in 0..20 {
    start = Quantity(any_signed(Sim.below(2) == 0), any_unit(is_reading, Sim.below(4) > 0))
    there = start.to(any_unit(is_reading, Sim.below(4) > 0)) catch :overflow { continue }
    expect size_of(there) == size_of(start)
    expect there.to(start.unit()).amount() == start.amount()
  }
}

test "small numbers never overflow" (is_reading: Bool) {
  start = Quantity(Fraction(Sim.below(1000) - 500, 8), any_unit(is_reading, true))
  target = if is_reading { fahrenheit } else { delta_fahrenheit }
  expect start.to(target).to(start.unit()).amount() == start.amount()
}
