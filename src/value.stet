// What a register holds, and what each instruction does with it.
import ./conversion { Memo }
import ./dimension { Base }
import ./problem { Problem }
import ./quantity { Quantity }
import ./ratio { Ratio }
import ./unit { Unit, difference_unit }

// A Quantity whose amount needn't be in lowest terms. It stays in the unit that it came in until
// an instruction needs it in another.
pub data Value { amount: Ratio, unit: Unit }

pub fn Value.of(quantity: Quantity) -> Value {
  Value { amount: quantity.amount.ratio(), unit: quantity.unit }
}

spec fn Value.is_reading(self) -> Bool { @unit.dimension.is_reading() }
spec fn Value.exponent(self, base: Base) -> Int { @unit.dimension.exponent(base) }
spec fn alike(a: Value, b: Value) -> Bool { a.unit.dimension.has_exponents_of(b.unit.dimension) }

// The sum is in the reading's unit if there is a reading, and otherwise in the left one's.
pub inline fn add(left: Value, right: Value, edit memo: Memo) -> Value {
  claim if alike(left, right) and not (left.is_reading() and right.is_reading()) {
    succeeds or fails :overflow
  } else {
    fails
  }

  claim if succeeds {
    alike(result, left) and result.is_reading() == (left.is_reading() or right.is_reading())
  }

  dimension = left.unit.dimension.plus(right.unit.dimension)
  if left.unit.dimension == dimension {
    shifted(left, right, edit memo)
  } else {
    shifted(right, left, edit memo)
  }
}

inline fn shifted(start: Value, step: Value, edit memo: Memo) -> Value {
  amount = start.amount.plus(memo.rescale(step.amount, step.unit.scale, start.unit.scale))
  Value { amount, unit: start.unit }
}

// The result has the left one's scale.
pub inline fn subtract(left: Value, right: Value, edit memo: Memo) -> Value {
  claim if alike(left, right) and (left.is_reading() or not right.is_reading()) {
    succeeds or fails :overflow
  } else {
    fails
  }

  claim if succeeds {
    alike(result, left) and result.is_reading() == (left.is_reading() and not right.is_reading())
  }

  dimension = left.unit.dimension.minus(right.unit.dimension)
  amount = left.amount.minus(memo.convert(right.amount, right.unit, left.unit))
  unit = if dimension.is_reading() {
    left.unit
  } else {
    difference_unit(dimension, left.unit.scale)
  }

  Value { amount, unit }
}

pub inline fn multiply(left: Value, right: Value, edit memo: Memo) -> Value {
  claim if succeeds {
    not (left.is_reading() or right.is_reading() or result.is_reading())
      and Base.all.all(base => result.exponent(base) == left.exponent(base) + right.exponent(base))
  }

  dimension = left.unit.dimension.times(right.unit.dimension)
  scale = memo.quotient(left.unit.scale, right.unit.scale.inverse())
  Value { amount: left.amount.times(right.amount), unit: difference_unit(dimension, scale) }
}

pub inline fn divide(left: Value, right: Value, edit memo: Memo) -> Value {
  claim if succeeds {
    not (left.is_reading() or right.is_reading() or result.is_reading())
      and Base.all.all(base => result.exponent(base) == left.exponent(base) - right.exponent(base))
  }

  dimension = left.unit.dimension.over(right.unit.dimension)
  amount = left.amount.over(right.amount)
  scale = memo.quotient(left.unit.scale, right.unit.scale)
  Value { amount, unit: difference_unit(dimension, scale) }
}

pub inline fn absolute(value: Value) -> Value {
  if value.unit.dimension.is_reading() { fail Problem.reading_scaled }
  if value.amount.top < 0 { Value { ..value, amount: value.amount.negated() } } else { value }
}

pub inline fn convert(value: Value, unit: Unit, edit memo: Memo) -> Value {
  claim if value.unit.dimension.is_same_kind(unit.dimension) {
    succeeds or fails :overflow
  } else {
    fails
  }

  claim if succeeds { result.unit == unit }

  value.unit.dimension.check_same(unit.dimension)
  Value { amount: memo.convert(value.amount, value.unit, unit), unit }
}

// Returns -1, 0 or 1, as the left is less than, equal to or greater than the right.
pub inline fn compare(left: Value, right: Value, edit memo: Memo) -> Int {
  claim if left.unit.dimension.is_same_kind(right.unit.dimension) {
    succeeds or fails :overflow
  } else {
    fails
  }

  left.unit.dimension.check_same(right.unit.dimension)
  left.amount.compare(memo.convert(right.amount, right.unit, left.unit))
}
