import ./conversion { Memo }
import ./fraction { Fraction }
import ./problem { Problem }
import ./rational { Rational }
import ./unit { Unit, keeps_order }

// An exact amount of some unit, such as an instrument reports. The fields are private so that
// other packages can't use ==, which would compare any two dimensions, and would find that an inch
// isn't 25.4 mm. Convert one with `to`, and compare the amounts.
pub type Quantity { amount: Fraction, unit: Unit }

pub fn Quantity.new(amount: Fraction, unit: Unit) -> Quantity { Quantity { amount, unit } }

pub fn Quantity.amount(self) -> Fraction { @amount }
pub fn Quantity.unit(self) -> Unit { @unit }

// Reads the amount as Fraction.parse does.
pub fn Quantity.parse(amount: Str, unit: Unit) -> Quantity fails Problem {
  Quantity(Fraction.parse(amount), unit)
}

internal spec fn Quantity.size(self) -> Rational { @unit.in_base_units(@amount.exact()) }

// The same quantity in another unit.
pub fn Quantity.to(self, unit: Unit) -> Quantity fails Problem {
  claim if succeeds { result.unit == unit and result.size().equals(@size()) }
  claim if @unit.dimension.is_same_kind(unit.dimension) {
    succeeds or fails :overflow
  } else {
    fails
  }

  @unit.dimension.check_same(unit.dimension)
  var memo = Memo()
  converted = memo.convert(@amount.ratio(), @unit, unit)
  amount = fraction.reduce(converted)
  proof same_size(amount.exact(), converted.exact(), unit, @size())
  Quantity(amount, unit)
}

proof fn same_size(a: Rational, b: Rational, unit: Unit, size: Rational) {
  require b.is_valid(), a.equals(b), unit.in_base_units(b).equals(size)
  claim unit.in_base_units(a).equals(size)
}

// Converting to another unit and back gives the original amount, if neither step fails.
pub proof fn there_and_back(start: Quantity, unit: Unit) {
  claim if start.to(unit) returns there {
    if there.to(start.unit) returns back { back.amount.exact().equals(start.amount.exact()) }
  }

  if start.to(unit) returns there {
    if there.to(start.unit) returns back {
      rational.equals_is_transitive(back.size(), there.size(), start.size())
      keeps_order(start.unit, back.amount.exact(), start.amount.exact(), start.size())
    }
  }
}
