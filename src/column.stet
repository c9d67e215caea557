// What a register holds when an instruction runs on a group of rows at once.
//
// The rows of a group share their units, so dimensions are checked and factors are found once for
// all of them. Each function here takes the same steps as its namesake in value.stet, and succeeds
// only if that one would on every row, with the same results. It may also fail where that one
// wouldn't, since it goes by bounds and doesn't reduce each row. The rows then run one at a time.
import ./conversion { Memo }
import ./fraction { Fraction }
import ./problem { Problem }
import ./ratio { Numerator, Ratio }
import ./series { Series, Sheet, checked }
import ./unit { Unit, difference_unit }
import ./value { Value }

// Each row's amount is factor * top / bottom. Every bottom is above zero, and it's 1 unless the
// rows have been divided by. The products above and below the line are known to fit.
pub type Amounts {
  pub readonly factor: Ratio,
  pub readonly top: Series,
  pub readonly bottom: Series,
}

pub data Column { amounts: Amounts, unit: Unit }

pub fn Amounts.new(factor: Ratio, top: Series, bottom: Series = series.one) -> Amounts {
  _ = checked(i128(factor.top) * top.magnitude())
  _ = checked(i128(factor.bottom) * bottom.high())
  if not top.is_constant() or top.low() == 1 { return Amounts { factor, top, bottom } }

  // In the factor, a constant may cancel with a denominator.
  Amounts { ..uniform(Ratio { ..factor, top: factor.top * top.low() }), bottom }
}

fn uniform(amount: Ratio) -> Amounts {
  Amounts { factor: amount.reduced(), top: series.one, bottom: series.one }
}

// The same value in every row.
pub fn Column.of(value: Value) -> Column {
  Column { amounts: uniform(value.amount), unit: value.unit }
}

pub fn Amounts.negated(self) -> Amounts { Amounts { ..self, factor: @factor.negated() } }

fn Amounts.inverse(self) -> Amounts {
  if @top.low() <= 0 <= @top.high() { fail Problem.division_by_zero }
  if @top.low() > 0 {
    return Amounts { factor: @factor.inverse(), top: @bottom, bottom: @top }
  }

  Amounts { factor: @factor.inverse().negated(), top: @bottom, bottom: @top.negated() }
}

// A sum, before it's known to fit: each row is above / below * top / (a.bottom * b.bottom).
data Sum { above: Numerator, below: i128, top: Series }

// Counts both sides in the largest measure that their factors have in common.
fn unchecked_sum(a: Amounts, b: Amounts, edit sheet: Sheet) -> Sum {
  (above, shared) = (max(a.factor.top.gcd(b.factor.top), 1), a.factor.bottom.gcd(b.factor.bottom))
  (a_part, b_part) = (a.factor.bottom / shared, b.factor.bottom / shared)
  left =
    sheet.adjusted(sheet.product(a.top, b.bottom), checked(i128(a.factor.top / above) * b_part))
  right =
    sheet.adjusted(sheet.product(b.top, a.bottom), checked(i128(b.factor.top / above) * a_part))
  Sum { above, below: i128(a_part) * b.factor.bottom, top: sheet.sum(left, right) }
}

fn sum(a: Amounts, b: Amounts, edit sheet: Sheet) -> Amounts {
  Sum { above, below, top } = unchecked_sum(a, b, edit sheet)
  Amounts(Ratio { top: above, bottom: checked(below) }, top, sheet.product(a.bottom, b.bottom))
}

fn product(a: Amounts, b: Amounts, edit sheet: Sheet) -> Amounts {
  factor = a.factor.times(b.factor).reduced()
  Amounts(factor, sheet.product(a.top, b.top), sheet.product(a.bottom, b.bottom))
}

fn rescaled(amounts: Amounts, from: Fraction, to: Fraction, edit memo: Memo) -> Amounts {
  proved require to.numerator > 0

  if from == to { return amounts }
  Amounts(memo.rescale(amounts.factor, from, to).reduced(), amounts.top, amounts.bottom)
}

fn converted(column: Column, to: Unit, edit memo: Memo, edit sheet: Sheet) -> Amounts {
  from = column.unit
  if from.scale == to.scale and from.offset == to.offset { return column.amounts }
  if not from.dimension.is_reading() {
    return rescaled(column.amounts, from.scale, to.scale, edit memo)
  }

  above_zero = sum(column.amounts, uniform(from.offset.ratio()), edit sheet)
  in_new_steps = rescaled(above_zero, from.scale, to.scale, edit memo)
  sum(in_new_steps, uniform(to.offset.ratio().negated()), edit sheet)
}

spec fn Column.is_reading(self) -> Bool { @unit.dimension.is_reading() }
spec fn alike(a: Column, b: Column) -> Bool { a.unit.dimension.has_exponents_of(b.unit.dimension) }

pub fn add(left: Column, right: Column, edit memo: Memo, edit sheet: Sheet) -> Column {
  claim if succeeds {
    alike(left, right) and not (left.is_reading() and right.is_reading())
  }

  claim if succeeds {
    alike(result, left) and result.is_reading() == (left.is_reading() or right.is_reading())
  }

  dimension = left.unit.dimension.plus(right.unit.dimension)
  (start, step) = if left.unit.dimension == dimension { (left, right) } else { (right, left) }
  steps = rescaled(step.amounts, step.unit.scale, start.unit.scale, edit memo)
  Column { amounts: sum(start.amounts, steps, edit sheet), unit: start.unit }
}

pub fn subtract(left: Column, right: Column, edit memo: Memo, edit sheet: Sheet) -> Column {
  claim if succeeds {
    alike(left, right) and (left.is_reading() or not right.is_reading())
  }

  claim if succeeds {
    alike(result, left) and result.is_reading() == (left.is_reading() and not right.is_reading())
  }

  dimension = left.unit.dimension.minus(right.unit.dimension)
  steps = converted(right, left.unit, edit memo, edit sheet)
  unit = if dimension.is_reading() {
    left.unit
  } else {
    difference_unit(dimension, left.unit.scale)
  }

  Column { amounts: sum(left.amounts, steps.negated(), edit sheet), unit }
}

pub fn multiply(left: Column, right: Column, edit memo: Memo, edit sheet: Sheet) -> Column {
  dimension = left.unit.dimension.times(right.unit.dimension)
  scale = memo.quotient(left.unit.scale, right.unit.scale.inverse())
  amounts = product(left.amounts, right.amounts, edit sheet)
  Column { amounts, unit: difference_unit(dimension, scale) }
}

pub fn divide(left: Column, right: Column, edit memo: Memo, edit sheet: Sheet) -> Column {
  dimension = left.unit.dimension.over(right.unit.dimension)
  amounts = product(left.amounts, right.amounts.inverse(), edit sheet)
  scale = memo.quotient(left.unit.scale, right.unit.scale)
  Column { amounts, unit: difference_unit(dimension, scale) }
}

pub fn absolute(column: Column, edit sheet: Sheet) -> Column {
  if column.unit.dimension.is_reading() { fail Problem.reading_scaled }
  size = if column.amounts.factor.top < 0 { column.amounts.negated() } else { column.amounts }
  Column { ..column, amounts: Amounts { ..size, top: sheet.absolute(size.top) } }
}

pub fn convert(column: Column, unit: Unit, edit memo: Memo, edit sheet: Sheet) -> Column {
  claim if succeeds {
    column.unit.dimension.is_same_kind(unit.dimension) and result.unit == unit
  }

  column.unit.dimension.check_same(unit.dimension)
  Column { amounts: converted(column, unit, edit memo, edit sheet), unit }
}

// Returns numbers that are below, at or above zero, as each row's left is less than, equal to or
// greater than its right.
pub fn compare(left: Column, right: Column, edit memo: Memo, edit sheet: Sheet) -> Series {
  claim if succeeds { left.unit.dimension.is_same_kind(right.unit.dimension) }

  (a, b) = (left.amounts, convert(right, left.unit, edit memo, edit sheet).amounts)
  if a.lowest().compare(b.highest()) > 0 { return series.one }
  if a.highest().compare(b.lowest()) < 0 { return series.constant(-1) }
  unchecked_sum(a, b.negated(), edit sheet).top
}

// No row's amount is below this.
fn Amounts.lowest(self) -> Ratio {
  top = min(@factor.top * @top.low(), @factor.top * @top.high())
  Ratio { top, bottom: @factor.bottom * (if top < 0 { @bottom.low() } else { @bottom.high() }) }
}

fn Amounts.highest(self) -> Ratio { @negated().lowest().negated() }
