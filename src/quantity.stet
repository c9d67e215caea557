import ./conversion { Memo }
import ./direction { Direction }
import ./fraction { Fraction }
import ./numerals
import ./problem { Problem }
import ./ratio { Ratio }
import ./rounding
import ./spec/arithmetic { Number }
import ./spec/model { Exact }
import ./unit { Unit }
import ./value { Value }

// An exact amount of some unit, such as an instrument reports. The fields are private so that
// other packages can't use ==, which would compare any two dimensions, and would find that an inch
// isn't 25.4 mm. Convert one with `to`, and compare the amounts.
//
// The amount is only put in lowest terms when it's asked for.
pub type Quantity { amount: Ratio, unit: Unit }

pub fn Quantity.new(amount: Fraction, unit: Unit) -> Quantity {
  claim result.amount() == amount and result.unit() == unit

  Quantity { amount: amount.ratio(), unit }
}

internal fn Quantity.of_ratio(amount: Ratio, unit: Unit) -> Quantity { Quantity { amount, unit } }

pub fn Quantity.amount(self) -> Fraction { fraction.reduce(@amount) }
internal fn Quantity.ratio(self) -> Ratio { @amount }
pub fn Quantity.unit(self) -> Unit { @unit }

// Reads the amount as Fraction.parse does.
pub inline fn Quantity.parse(amount: Str, unit: Unit) -> Quantity fails Problem {
  spec written = numerals.written(amount.bytes)
  claim if succeeds {
    written succeeds and result.amount().number() == written.number() and result.unit() == unit
  }

  claim if written succeeds and written.is_readable() { succeeds }

  Quantity { amount: numerals.parse(amount), unit }
}

internal spec fn Quantity.exact(self) -> Exact { Exact { amount: @amount.number(), unit: @unit } }

// The quantity in base units.
internal spec fn Quantity.size(self) -> Number { @exact().size() }

// The same quantity in another unit.
pub fn Quantity.to(self, unit: Unit) -> Quantity fails Problem {
  spec expected = model.convert(@exact(), unit)
  claim if expected succeeds { succeeds and result.exact() == expected }
  claim if expected fails problem { fails problem }
  claim if succeeds { result.unit == unit and result.size() == @size() } by {
    model.conversion_keeps_size(@exact(), unit)
  }

  claim if @unit.dimension.is_same_kind(unit.dimension) {
    succeeds or fails :overflow
  } else {
    fails
  }

  @unit.dimension.check_same(unit.dimension)
  var memo = Memo()
  Quantity { amount: memo.convert(@amount, @unit, unit), unit }
}

// A whole multiple of the step, in the step's unit. A reading takes a step on a scale of readings,
// such as 0.1 °C, and is counted from that scale's zero.
pub fn Quantity.round(self, step: Quantity, direction: Direction) -> Quantity fails Problem {
  spec expected = model.round(@exact(), step.exact(), direction)
  claim if expected succeeds { succeeds and result.exact() == expected }
  claim if expected fails problem { fails problem }

  Value { amount, unit } = rounding.round(Value.of(self), Value.of(step), direction)
  Quantity { amount, unit }
}

// A conversion that succeeds can always be undone, and that gives exactly the original fraction.
pub proof fn there_and_back(start: Quantity, unit: Unit) {
  claim if start.to(unit) returns there {
    there.to(start.unit()) returns back and back.amount() == start.amount()
  }

  model.conversion_is_undone(start.exact(), unit)
}
