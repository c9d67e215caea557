// What rounding comes to for a certificate, in base units and with no word of how it's worked out.
// The code is proved to give what model.stet does, and these hold of that. None of this is
// compiled.
import ../dimension { Base }
import ../direction { Direction }
import ./arithmetic { Number, sign }
import ./model { Exact }

// Rounding up never gives less than the truth, and rounding down never gives more. `order` is that
// of the answer and the truth.
spec fn errs_safely(direction: Direction, order: Int) -> Bool {
  (direction != :up or order >= 0) and (direction != :down or order <= 0)
}

spec fn steps(step: Exact, count: Int) -> Exact {
  Exact { ..step, amount: Number.of(count, 1).times(step.amount) }
}

pub proof fn rounding_errs_safely(value: Exact, step: Exact, direction: Direction) {
  claim if model.round(value, step, direction) returns found {
    value.unit.dimension.is_same_kind(step.unit.dimension)
      and found.unit == step.unit
      and errs_safely(direction, found.size().order(value.size()))
  }

  if step.amount.top > 0 {
    counts_keep_order(value, step, direction.rounded(in_steps(value, step)))
  }
}

pub proof fn multiple_stays(value: Exact, step: Exact, direction: Direction, count: Int) {
  require step.amount.top > 0, value.unit.dimension.is_same_kind(step.unit.dimension)
  require value.size() == steps(step, count).size(), steps(step, count).amount.fits()
  claim model.round(value, step, direction) == steps(step, count)

  counts_keep_order(value, step, count)
  prove direction.rounded(in_steps(value, step)) == count
}

pub proof fn root_errs_safely(value: Exact, step: Exact, direction: Direction) {
  spec (square, root) = (value.unit.dimension, step.unit.dimension)
  claim if model.square_root(value, step, direction) returns found {
    not (square.is_reading() or root.is_reading())
      and Base.all.all(base => square.exponent(base) == 2 * root.exponent(base))
      and is_safe_root(found, value.size(), step, direction)
  }

  if model.square_root(value, step, direction) succeeds {
    finds_safe_root(value.size(), step, direction)
  }
}

pub proof fn combination_errs_safely(values: [Exact], step: Exact, direction: Direction) {
  claim if model.combine(values, step, direction) returns found {
    not step.unit.dimension.is_reading()
      and (every value in values { value.unit.dimension.is_same_kind(step.unit.dimension) })
      and is_safe_root(found, model.sum_of_squares(values), step, direction)
  }

  if model.combine(values, step, direction) succeeds {
    finds_safe_root(model.sum_of_squares(values), step, direction)
  }
}

// No uncertainty is left out of the sum, and none cancels another.
pub proof fn sum_covers_each(values: [Exact], i: Int) {
  require 0 <= i < values.size
  decreases values.size
  claim model.sum_of_squares(values).order(values[i].size().squared()) >= 0

  (earlier, last) = (values[..values.size - 1], values[values.size - 1].size())
  arithmetic.sum_is_no_less(model.sum_of_squares(earlier), last.squared())
  if i < earlier.size { sum_covers_each(earlier, i) }
}

// Square roots and combinations both end in `root_of`.
pub proof fn exact_root_stays(step: Exact, direction: Direction, count: Int) {
  require step.amount.top > 0, not step.unit.dimension.is_reading()
  require count >= 0, steps(step, count).amount.fits()

  spec square = steps(step, count).size().squared()
  claim model.root_of(square, step, direction) == steps(step, count)

  squares_keep_order(square, step, count)
  prove square.over(step.size().squared()).top >= 0
  prove direction.rounded_root(square.over(step.size().squared())) == count
}

spec fn is_safe_root(found: Exact, square: Number, step: Exact, direction: Direction) -> Bool {
  found.unit == step.unit
    and found.amount.top >= 0
    and errs_safely(direction, found.size().squared().order(square))
}

// The rest are steps towards those.

spec fn in_steps(value: Exact, step: Exact) -> Number {
  value.size().over(step.unit.scale.number()).minus(step.unit.offset.number()).over(step.amount)
}

proof fn counts_keep_order(value: Exact, step: Exact, count: Int) {
  require step.amount.top > 0

  spec truth = in_steps(value, step)
  claim steps(step, count).size().order(value.size()) == sign(count * truth.bottom - truth.top)

  (scale, offset) = (step.unit.scale.number(), step.unit.offset.number())
  amount = value.size().over(scale).minus(offset)
  arithmetic.quotient_is_undone(value.size(), scale)
  arithmetic.sum_is_undone(value.size().over(scale), offset)
  arithmetic.units_keep_order(steps(step, count).amount, amount, offset, scale)
  arithmetic.order_of_multiple(count, step.amount, amount)
}

proof fn squares_keep_order(square: Number, step: Exact, count: Int) {
  require step.amount.top > 0, not step.unit.dimension.is_reading()

  spec truth = square.over(step.size().squared())
  claim steps(step, count).size().squared().order(square)
    == sign(count * count * truth.bottom - truth.top)

  model.size_has_sign(step)
  model.size_has_sign(steps(step, count))
  arithmetic.signs_multiply(step.size(), step.size())
  arithmetic.square_of_multiple(count, step.amount, step.unit.scale.number())
  arithmetic.order_of_multiple(count * count, step.size().squared(), square)
}

proof fn finds_safe_root(square: Number, step: Exact, direction: Direction) {
  require square.top >= 0, step.amount.top > 0, not step.unit.dimension.is_reading()
  claim if model.root_of(square, step, direction) returns found {
    is_safe_root(found, square, step, direction)
  }

  count = direction.rounded_root(square.over(step.size().squared()))
  squares_keep_order(square, step, count)
  model.size_has_sign(step)
  arithmetic.stays_positive(step.size(), step.size())
  arithmetic.signs_multiply(square, step.size().squared().inverse())
  arithmetic.signs_multiply(Number.of(count, 1), step.amount)
}
