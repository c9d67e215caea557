// The calculations that round. Each works out its true answer in fractions of any size, as a count
// of steps, and rounds that once. So nothing but the rounded amount has to fit.
import ./direction { Direction }
import ./fraction
import ./problem { Problem }
import ./ratio { Ratio }
import ./spec/arithmetic
import ./spec/model
import ./value { Value, exactly }
import ./whole { Whole }
import ./wide { Wide }

pub fn check_step(amount: Ratio) fails Problem {
  claim if amount.number().top > 0 { succeeds and amount.top > 0 } else { fails :step_not_positive }

  if amount.top <= 0 { fail :step_not_positive }
}

pub fn round(value: Value, step: Value, direction: Direction) -> Value {
  spec expected = model.round(value.exact(), step.exact(), direction)
  claim if expected succeeds { succeeds and result.exact() == expected }
  claim if expected fails problem { fails problem }

  check_step(step.amount)
  value.unit.dimension.check_same(step.unit.dimension)
  zero = Wide.of(step.unit.offset.ratio().negated())
  amount = size_of(value).over(Wide.of(step.unit.scale.ratio())).plus(zero)
  multiple(step, amount.over(Wide.of(step.amount)).rounded(direction))
}

pub fn square_root(value: Value, step: Value, direction: Direction) -> Value {
  spec expected = model.square_root(value.exact(), step.exact(), direction)
  claim if expected succeeds { succeeds and result.exact() == expected }
  claim if expected fails problem { fails problem }

  check_step(step.amount)
  value.unit.dimension.check_square_of(step.unit.dimension)
  proof arithmetic.lowest_terms(value.amount.top, value.amount.bottom)
  if value.amount.top < 0 { fail Problem.negative_root }
  proof model.size_has_sign(value.exact())
  root_of(size_of(value), step, direction)
}

// The square root of the sum of their squares.
pub fn combine(values: [Value], step: Value, direction: Direction) -> Value {
  spec expected = model.combine(exactly(values), step.exact(), direction)
  claim if expected succeeds { succeeds and result.exact() == expected }
  claim if expected fails problem { fails problem }

  check_step(step.amount)
  wanted = step.unit.dimension
  if wanted.is_reading() or values.any(value => value.unit.dimension.is_reading()) {
    fail Problem.reading_scaled
  }

  var sum = Wide.of(fraction.zero.ratio())
  for i, value in values {
    invariant every j in 0..i { values[j].unit.dimension == wanted }
    invariant sum.number() == model.sum_of_squares(exactly(values)[..i])

    value.unit.dimension.check_same(wanted)
    sum = sum.with_term(size_of(value).squared())
  }

  root_of(sum, step, direction)
}

// The square is in base units.
fn root_of(square: Wide, step: Value, direction: Direction) -> Value {
  proved require square.number().top >= 0
  proved require step.amount.number().top > 0 and not step.unit.dimension.is_reading()

  spec expected = model.root_of(square.number(), step.exact(), direction)
  claim if expected succeeds { succeeds and result.exact() == expected } else { fails :overflow }

  spec size = step.exact().size()
  proof model.size_has_sign(step.exact())
  proof arithmetic.stays_positive(size, size.squared())
  proof arithmetic.signs_multiply(square.number(), size.squared().inverse())
  multiple(step, square.over(size_of(step).squared()).rounded_root(direction))
}

// The value in base units.
inline fn size_of(value: Value) -> Wide {
  claim result.number() == value.exact().size()

  Wide.of(value.amount)
    .plus(Wide.of(value.unit.offset.ratio()))
    .times(Wide.of(value.unit.scale.ratio()))
}

// It isn't reduced unless it has to be, so that a loop's terms share their denominator.
inline fn multiple(step: Value, count: Whole) -> Value {
  spec expected = model.multiple(step.exact(), count.value())
  claim if expected succeeds { succeeds and result.exact() == expected } else { fails :overflow }

  spec exact_top = count.value() * step.amount.top
  proof arithmetic.product_of_quotients(count.value(), 1, step.amount.top, step.amount.bottom)
  proof arithmetic.long_top_overflows(exact_top, step.amount.bottom)
  top = count.times(:small(step.amount.top)).to_i128() else fail Problem.overflow
  if top == i128.min_value() { fail Problem.overflow }
  Value { amount: ratio.fit(top, step.amount.bottom), unit: step.unit }
}
