// What a register holds, and what each instruction does with it.
import ./conversion { Memo }
import ./dimension { Base }
import ./problem { Problem }
import ./quantity { Quantity }
import ./ratio { Ratio }
import ./spec/arithmetic { Number }
import ./spec/model { Exact }
import ./unit { Unit, difference_unit }

part proofs/value

// A Quantity that the machine can take apart. It stays in the unit that it came in until an
// instruction needs it in another.
pub data Value { amount: Ratio, unit: Unit }

pub fn Value.of(quantity: Quantity) -> Value {
  Value { amount: quantity.ratio(), unit: quantity.unit() }
}

pub spec fn Value.exact(self) -> Exact { Exact { amount: @amount.number(), unit: @unit } }

pub spec fn exactly(values: [Value]) -> [Exact] { values.map(value => value.exact()) }

// The value in base units.
spec fn Value.size(self) -> Number { @exact().size() }

spec fn Value.is_reading(self) -> Bool { @unit.dimension.is_reading() }
spec fn Value.exponent(self, base: Base) -> Int { @unit.dimension.exponent(base) }
spec fn alike(a: Value, b: Value) -> Bool { a.unit.dimension.has_exponents_of(b.unit.dimension) }

// The sum is in the reading's unit if there is a reading, and otherwise in the left one's.
pub inline fn add(left: Value, right: Value, edit memo: Memo) -> Value {
  spec expected = model.add(left.exact(), right.exact())
  claim if expected succeeds { succeeds and result.exact() == expected }
  claim if expected fails problem { fails problem }
  claim if succeeds { result.size() == left.size().plus(right.size()) } by {
    adds_sizes(left.exact(), right.exact())
  }

  claim if alike(left, right) and not (left.is_reading() and right.is_reading()) {
    succeeds or fails :overflow
  } else {
    fails
  }

  claim if succeeds {
    alike(result, left) and result.is_reading() == (left.is_reading() or right.is_reading())
  }

  dimension = left.unit.dimension.plus(right.unit.dimension)
  (start, change) = if left.unit.dimension == dimension { (left, right) } else { (right, left) }
  rescaled = memo.rescale(change.amount, change.unit.scale, start.unit.scale)
  Value { amount: start.amount.plus(rescaled), unit: start.unit }
}

// The result has the left one's scale.
pub inline fn subtract(left: Value, right: Value, edit memo: Memo) -> Value {
  spec expected = model.subtract(left.exact(), right.exact())
  claim if expected succeeds { succeeds and result.exact() == expected }
  claim if expected fails problem { fails problem }
  claim if succeeds { result.size().plus(right.size()) == left.size() } by {
    subtracts_sizes(left.exact(), right.exact())
  }

  claim if alike(left, right) and (left.is_reading() or not right.is_reading()) {
    succeeds or fails :overflow
  } else {
    fails
  }

  claim if succeeds {
    alike(result, left) and result.is_reading() == (left.is_reading() and not right.is_reading())
  }

  dimension = left.unit.dimension.minus(right.unit.dimension)
  converted = memo.convert(right.amount, right.unit, left.unit)
  amount = left.amount.minus(converted)
  unit = if dimension.is_reading() {
    left.unit
  } else {
    difference_unit(dimension, left.unit.scale)
  }

  Value { amount, unit }
}

pub inline fn multiply(left: Value, right: Value, edit memo: Memo) -> Value {
  spec expected = model.multiply(left.exact(), right.exact())
  claim if expected succeeds { succeeds and result.exact() == expected }
  claim if expected fails problem { fails problem }
  claim if succeeds { result.size() == left.size().times(right.size()) } by {
    multiplies_sizes(left.exact(), right.exact())
  }

  claim if succeeds {
    not (left.is_reading() or right.is_reading() or result.is_reading())
      and Base.all.all(base => result.exponent(base) == left.exponent(base) + right.exponent(base))
  }

  dimension = left.unit.dimension.times(right.unit.dimension)
  proof arithmetic.inverse_is_undone(right.unit.scale.number())
  scale = memo.quotient(left.unit.scale, right.unit.scale.inverse())
  Value { amount: left.amount.times(right.amount), unit: difference_unit(dimension, scale) }
}

pub inline fn divide(left: Value, right: Value, edit memo: Memo) -> Value {
  spec expected = model.divide(left.exact(), right.exact())
  claim if expected succeeds { succeeds and result.exact() == expected }
  claim if expected fails problem { fails problem }
  claim if succeeds {
    right.size().top != 0 and result.size().times(right.size()) == left.size()
  } by {
    divides_sizes(left.exact(), right.exact())
  }

  claim if succeeds {
    not (left.is_reading() or right.is_reading() or result.is_reading())
      and Base.all.all(base => result.exponent(base) == left.exponent(base) - right.exponent(base))
  }

  dimension = left.unit.dimension.over(right.unit.dimension)
  amount = left.amount.over(right.amount)
  scale = memo.quotient(left.unit.scale, right.unit.scale)
  Value { amount, unit: difference_unit(dimension, scale) }
}

pub inline fn absolute(value: Value) -> Value {
  spec expected = model.absolute(value.exact())
  claim if expected succeeds { succeeds and result.exact() == expected }
  claim if expected fails problem { fails problem }
  claim fails == value.is_reading()
  claim if succeeds {
    result.unit == value.unit
      and result.amount.number() == Number.of(value.amount.top.abs(), value.amount.bottom)
  }

  if value.unit.dimension.is_reading() { fail Problem.reading_scaled }
  proof arithmetic.lowest_terms(value.amount.top, value.amount.bottom)
  if value.amount.top < 0 { Value { ..value, amount: value.amount.negated() } } else { value }
}

pub inline fn convert(value: Value, unit: Unit, edit memo: Memo) -> Value {
  spec expected = model.convert(value.exact(), unit)
  claim if expected succeeds { succeeds and result.exact() == expected }
  claim if expected fails problem { fails problem }
  claim if succeeds { result.size() == value.size() } by {
    model.conversion_keeps_size(value.exact(), unit)
  }

  claim if value.unit.dimension.is_same_kind(unit.dimension) {
    succeeds or fails :overflow
  } else {
    fails
  }

  claim if succeeds { result.unit == unit }

  value.unit.dimension.check_same(unit.dimension)
  Value { amount: memo.convert(value.amount, value.unit, unit), unit }
}

// Returns -1, 0 or 1, as the left is less than, equal to or greater than the right.
pub inline fn compare(left: Value, right: Value, edit memo: Memo) -> Int {
  spec expected = model.compare(left.exact(), right.exact())
  claim if expected succeeds { succeeds and result == expected }
  claim if expected fails problem { fails problem }
  claim if succeeds { result == left.size().order(right.size()) } by {
    model.compares_sizes(left.exact(), right.exact())
  }

  claim if left.unit.dimension.is_same_kind(right.unit.dimension) {
    succeeds or fails :overflow
  } else {
    fails
  }

  left.unit.dimension.check_same(right.unit.dimension)
  converted = memo.convert(right.amount, right.unit, left.unit)
  left.amount.compare(converted)
}
