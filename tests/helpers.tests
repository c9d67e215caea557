// What several files of tests need.
import gauge { Fraction, Quantity, Unit }
import gauge/units { celsius, fahrenheit, inch, millimeter, number }
import ./big_fraction { BigFraction }

pub fn q(amount: Str, unit: Unit) -> Quantity { Quantity.parse(amount, unit) }

pub fn whole(amount: Int, unit: Unit = number) -> Quantity { Quantity(Fraction(amount), unit) }

// Five measurements of a 100 mm gauge block, in mixed units. A row is a length and a temperature.
pub fn five_rows() -> List<Quantity> {
  rows: List<List<Quantity>> = [
    [q("100.00023", millimeter), q("20.21", celsius)],
    [q("100.00031", millimeter), q("20.27", celsius)],
    [q("3.937012", inch), q("68.17", fahrenheit)],
    [q("99.99987", millimeter), q("19.88", celsius)],
    [q("3.937009", inch), q("67.96", fahrenheit)],
  ]

  rows.flat_map(row => row)
}

// The models use the rest, so these read the package's numbers but do none of its arithmetic.

pub fn to_big(fraction: Fraction) -> BigFraction {
  big_fraction.of(fraction.numerator, fraction.denominator)
}

pub fn in_base_units(amount: BigFraction, unit: Unit) -> BigFraction {
  amount.plus(to_big(unit.offset)).times(to_big(unit.scale))
}

pub fn size_of(quantity: Quantity) -> BigFraction {
  in_base_units(to_big(quantity.amount()), quantity.unit())
}
