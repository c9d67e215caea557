// What a register holds, and what each instruction does with it.
import ./conversion { Memo }
import ./problem { Problem }
import ./quantity { Quantity }
import ./ratio { Ratio }
import ./unit { Unit, difference_unit }

// A Quantity whose amount needn't be in lowest terms. It stays in the unit that it came in until
// an instruction needs it in another.
pub data Value { amount: Ratio, unit: Unit }

pub fn Value.of(quantity: Quantity) -> Value {
  Value { amount: quantity.amount.ratio(), unit: quantity.unit }
}

// The sum is in the reading's unit if there is a reading, and otherwise in the left one's.
pub inline fn add(left: Value, right: Value, edit memo: Memo) -> Value {
  dimension = left.unit.dimension.plus(right.unit.dimension)
  if left.unit.dimension == dimension {
    shifted(left, right, edit memo)
  } else {
    shifted(right, left, edit memo)
  }
}

inline fn shifted(start: Value, step: Value, edit memo: Memo) -> Value {
  amount = start.amount.plus(memo.rescale(step.amount, step.unit.scale, start.unit.scale))
  Value { amount, unit: start.unit }
}

// The result has the left one's scale.
pub inline fn subtract(left: Value, right: Value, edit memo: Memo) -> Value {
  dimension = left.unit.dimension.minus(right.unit.dimension)
  amount = left.amount.minus(memo.convert(right.amount, right.unit, left.unit))
  unit = if dimension.is_reading() {
    left.unit
  } else {
    difference_unit(dimension, left.unit.scale)
  }

  Value { amount, unit }
}

pub inline fn multiply(left: Value, right: Value, edit memo: Memo) -> Value {
  dimension = left.unit.dimension.times(right.unit.dimension)
  scale = memo.quotient(left.unit.scale, right.unit.scale.inverse())
  Value { amount: left.amount.times(right.amount), unit: difference_unit(dimension, scale) }
}

pub inline fn divide(left: Value, right: Value, edit memo: Memo) -> Value {
  dimension = left.unit.dimension.over(right.unit.dimension)
  amount = left.amount.over(right.amount)
  scale = memo.quotient(left.unit.scale, right.unit.scale)
  Value { amount, unit: difference_unit(dimension, scale) }
}

pub inline fn absolute(value: Value) -> Value {
  if value.unit.dimension.is_reading() { fail Problem.reading_scaled }
  if value.amount.top < 0 { Value { ..value, amount: value.amount.negated() } } else { value }
}

pub inline fn convert(value: Value, unit: Unit, edit memo: Memo) -> Value {
  value.unit.dimension.check_same(unit.dimension)
  Value { amount: memo.convert(value.amount, value.unit, unit), unit }
}

// Returns -1, 0 or 1, as the left is less than, equal to or greater than the right.
pub inline fn compare(left: Value, right: Value, edit memo: Memo) -> Int {
  left.unit.dimension.check_same(right.unit.dimension)
  left.amount.compare(memo.convert(right.amount, right.unit, left.unit))
}
