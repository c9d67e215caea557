// What each instruction does to its operands, in Numbers. None of this is compiled.
//
// The code for one row and the code for a group are both proved against this. It has no memory, so
// an answer depends on the operands alone. Each `held` is a number that has to fit in 63 bits, and
// nothing else overflows. The claims in value.stet and rounding_laws.stet say what these come to
// in base units.
import ../dimension
import ../direction { Direction }
import ../fraction { Fraction }
import ../problem { Problem }
import ../unit { Unit, difference_unit }
import ./arithmetic { Number }

pub spec data Exact { amount: Number, unit: Unit }

pub spec fn blank() -> Exact {
  opaque

  Exact { amount: Number.of(0, 1), unit: Unit.number() }
}

pub spec fn held(number: Number) -> Number fails Problem {
  if number.fits() { number } else { fail :overflow }
}

// A difference, on another scale.
pub spec fn rescaled(amount: Number, from: Fraction, to: Fraction) -> Number fails Problem {
  if from == to { amount } else { held(amount.times(held(from.number().over(to.number())))) }
}

pub spec fn converted(amount: Number, from: Unit, to: Unit) -> Number fails Problem {
  if not from.dimension.is_reading() { return rescaled(amount, from.scale, to.scale) }
  if from.scale == to.scale and from.offset == to.offset { return amount }
  above_zero = held(amount.plus(from.offset.number()))
  held(rescaled(above_zero, from.scale, to.scale).minus(to.offset.number()))
}

pub spec fn add(left: Exact, right: Exact) -> Exact fails Problem {
  opaque

  dimension = left.unit.dimension.plus(right.unit.dimension)
  (start, change) = if left.unit.dimension == dimension { (left, right) } else { (right, left) }
  term = rescaled(change.amount, change.unit.scale, start.unit.scale)
  Exact { amount: held(start.amount.plus(term)), unit: start.unit }
}

pub spec fn subtract(left: Exact, right: Exact) -> Exact fails Problem {
  opaque

  dimension = left.unit.dimension.minus(right.unit.dimension)
  amount = held(left.amount.minus(converted(right.amount, right.unit, left.unit)))
  if dimension.is_reading() { return Exact { amount, unit: left.unit } }
  Exact { amount, unit: difference_unit(dimension, left.unit.scale) }
}

pub spec fn multiply(left: Exact, right: Exact) -> Exact fails Problem {
  opaque

  dimension = left.unit.dimension.times(right.unit.dimension)
  proof arithmetic.stays_positive(left.unit.scale.number(), right.unit.scale.number())
  scale = Fraction.of(held(left.unit.scale.number().times(right.unit.scale.number())))
  Exact { amount: held(left.amount.times(right.amount)), unit: difference_unit(dimension, scale) }
}

pub spec fn divide(left: Exact, right: Exact) -> Exact fails Problem {
  opaque

  dimension = left.unit.dimension.over(right.unit.dimension)
  if right.amount.top == 0 { fail :division_by_zero }
  amount = held(left.amount.over(right.amount))
  proof arithmetic.stays_positive(left.unit.scale.number(), right.unit.scale.number())
  scale = Fraction.of(held(left.unit.scale.number().over(right.unit.scale.number())))
  Exact { amount, unit: difference_unit(dimension, scale) }
}

pub spec fn absolute(value: Exact) -> Exact fails Problem {
  opaque

  if value.unit.dimension.is_reading() { fail :reading_scaled }
  Exact { ..value, amount: value.amount.absolute() }
}

pub spec fn convert(value: Exact, unit: Unit) -> Exact fails Problem {
  opaque

  value.unit.dimension.check_same(unit.dimension)
  Exact { amount: converted(value.amount, value.unit, unit), unit }
}

// Is -1, 0 or 1, as the left is less than, equal to or greater than the right.
pub spec fn compare(left: Exact, right: Exact) -> Int fails Problem {
  opaque

  left.unit.dimension.check_same(right.unit.dimension)
  left.amount.order(converted(right.amount, right.unit, left.unit))
}

// That many steps, counting from the zero of the step's unit.
pub spec fn multiple(step: Exact, count: Int) -> Exact fails Problem {
  Exact { ..step, amount: held(Number.of(count, 1).times(step.amount)) }
}

pub spec fn round(value: Exact, step: Exact, direction: Direction) -> Exact fails Problem {
  opaque

  if step.amount.top <= 0 { fail :step_not_positive }
  value.unit.dimension.check_same(step.unit.dimension)
  amount = value.size().over(step.unit.scale.number()).minus(step.unit.offset.number())
  multiple(step, direction.rounded(amount.over(step.amount)))
}

// The root of a square that's in base units.
pub spec fn root_of(square: Number, step: Exact, direction: Direction) -> Exact fails Problem {
  multiple(step, direction.rounded_root(square.over(step.size().squared())))
}

pub spec fn square_root(value: Exact, step: Exact, direction: Direction) -> Exact fails Problem {
  opaque

  if step.amount.top <= 0 { fail :step_not_positive }
  value.unit.dimension.check_square_of(step.unit.dimension)
  if value.amount.top < 0 { fail :negative_root }
  root_of(value.size(), step, direction)
}

// In base units.
pub spec fn sum_of_squares(values: [Exact]) -> Number {
  claim result.top >= 0

  last = values.last() else return arithmetic.zero()
  earlier = sum_of_squares(values[..values.size - 1])
  proof arithmetic.square_is_added(earlier, last.size())
  earlier.plus(last.size().squared())
}

pub spec fn combine(values: [Exact], step: Exact, direction: Direction) -> Exact fails Problem {
  opaque

  if step.amount.top <= 0 { fail :step_not_positive }
  wanted = step.unit.dimension
  if wanted.is_reading() or values.any(value => value.unit.dimension.is_reading()) {
    fail :reading_scaled
  }

  if values.find_where(value => value.unit.dimension != wanted) is some(i) {
    fail :different_dimensions(values[i].unit.dimension, wanted)
  }

  root_of(sum_of_squares(values), step, direction)
}

pub proof fn conversion_is_undone(start: Exact, unit: Unit) {
  require start.amount.fits()
  claim if convert(start, unit) returns there { convert(there, start.unit) == start }

  (from, to) = (start.unit.scale, unit.scale)
  above_zero = start.amount.plus(start.unit.offset.number())
  arithmetic.factor_is_undone(start.amount, from.number(), to.number())
  arithmetic.factor_is_undone(above_zero, from.number(), to.number())
  arithmetic.sum_is_undone(start.amount, start.unit.offset.number())
  if rescaled(above_zero, from, to) returns on_new_scale {
    arithmetic.sum_is_undone(on_new_scale, unit.offset.number())
  }
}

// The quantity in base units.
pub spec fn Exact.size(self) -> Number {
  @amount.plus(@unit.offset.number()).times(@unit.scale.number())
}

pub proof fn size_has_sign(value: Exact) {
  require not value.unit.dimension.is_reading()
  claim value.size() == value.amount.times(value.unit.scale.number())
  claim arithmetic.sign(value.size().top) == arithmetic.sign(value.amount.top)

  arithmetic.zero_adds_nothing(value.amount)
  arithmetic.signs_multiply(value.amount, value.unit.scale.number())
}

pub proof fn conversion_keeps_size(value: Exact, unit: Unit) {
  claim if convert(value, unit) returns there { there.size() == value.size() }

  (from, to) = (value.unit.scale, unit.scale)
  above_zero = value.amount.plus(value.unit.offset.number())
  arithmetic.zero_adds_nothing(value.amount)
  arithmetic.scales_cancel(above_zero, from.number(), to.number())
  if rescaled(above_zero, from, to) returns on_new_scale {
    arithmetic.zero_adds_nothing(on_new_scale)
    arithmetic.sum_is_undone(on_new_scale, unit.offset.number())
  }
}

pub proof fn compares_sizes(left: Exact, right: Exact) {
  claim (compare(left, right) succeeds) == (convert(right, left.unit) succeeds)
  claim if compare(left, right) returns order { order == left.size().order(right.size()) }

  conversion_keeps_size(right, left.unit)
  if convert(right, left.unit) returns there {
    arithmetic.units_keep_order(
      left.amount,
      there.amount,
      left.unit.offset.number(),
      left.unit.scale.number(),
    )
  }
}

// A term that converts to differences of the total's unit can be added to the total, or taken from
// it, and nothing but the new total has to fit.
pub proof fn total_takes_term(total: Exact, term: Exact, in_unit: Exact) {
  require convert(term, total.unit.difference()) returns found and found == in_unit

  spec sum = Exact { ..total, amount: total.amount.plus(in_unit.amount) }
  spec rest = Exact { ..total, amount: total.amount.minus(in_unit.amount) }
  claim if sum.amount.fits() { add(total, term) == sum }
  claim if sum.amount.fits() and term.unit == total.unit { add(term, total) == sum }
  claim if rest.amount.fits() { subtract(total, term) == rest }

  dimension.takes_its_difference(total.unit.dimension, term.unit.dimension)
  prove rescaled(term.amount, term.unit.scale, total.unit.scale) == in_unit.amount
}
