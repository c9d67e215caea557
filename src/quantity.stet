import ./conversion { Memo }
import ./fraction { Fraction }
import ./problem { Problem }
import ./unit { Unit }

// An exact amount of some unit, such as an instrument reports.
pub type Quantity { pub readonly amount: Fraction, pub readonly unit: Unit }

pub fn Quantity.new(amount: Fraction, unit: Unit) -> Quantity { Quantity { amount, unit } }

// Reads the amount as Fraction.parse does.
pub fn Quantity.parse(amount: Str, unit: Unit) -> Quantity fails Problem {
  Quantity(Fraction.parse(amount), unit)
}

// The same quantity in another unit.
pub fn Quantity.to(self, unit: Unit) -> Quantity fails Problem {
  claim if @unit.dimension.is_same_kind(unit.dimension) {
    succeeds or fails :overflow
  } else {
    fails
  }

  @unit.dimension.check_same(unit.dimension)
  var memo = Memo()
  Quantity(fraction.reduce(memo.convert(@amount.ratio(), @unit, unit)), unit)
}
