// What a register holds when an instruction runs on a group of rows at once.
//
// The rows of a group share their units, so dimensions are checked and factors are found once for
// all of them. Each function here does the same work as its namesake in value.stet, and succeeds
// only if that one would on every row, with the same results. It may also fail where that one
// wouldn't, since it goes by bounds and doesn't reduce each row. The rows then run one at a time.
import ../conversion { Memo }
import ../dimension { Base }
import ../fraction { Fraction }
import ../problem { Problem }
import ../ratio { Numerator, Ratio }
import ../spec/arithmetic { Number, sign }
import ../spec/divisors
import ../spec/model { Exact }
import ../unit { Unit, difference_unit }
import ../value { Value }
import ./series { Series, Sheet, checked }

part proofs/group_value

// Each row's amount is factor * top / bottom. Every bottom is above zero, and it's 1 unless the
// rows have been divided by. The products above and below the line are known to fit.
pub type Amounts {
  pub readonly factor: Ratio,
  pub readonly top: Series,
  pub readonly bottom: Series,
}
  claim every row: Size { is_small(@factor, @top.at(row), @bottom.at(row)) }

pub data GroupValue { amounts: Amounts, unit: Unit }

pub spec fn Amounts.at(self, row: Size) -> Number {
  claim result.fits()

  amount(@factor, @top.at(row), @bottom.at(row))
}

pub spec fn Amounts.is_on(self, sheet: Sheet) -> Bool { sheet.has(@top) and sheet.has(@bottom) }

pub spec fn GroupValue.at(self, row: Size) -> Exact {
  Exact { amount: @amounts.at(row), unit: @unit }
}

pub fn Amounts.new(factor: Ratio, top: Series, bottom: Series = series.one) -> Amounts {
  proved require every row: Size { bottom.at(row) > 0 }
  claim if succeeds {
    every row: Size {
      result.at(row) == amount(factor, top.at(row), bottom.at(row))
    }
  }

  claim if succeeds {
    every sheet: Sheet {
      result.is_on(sheet) or not (sheet.has(top) and sheet.has(bottom))
    }
  }

  _ = checked(i128(factor.top) * top.magnitude())
  _ = checked(i128(factor.bottom) * bottom.high())
  prove every row: Size { is_small(factor, top.at(row), bottom.at(row)) }

  if not top.is_constant() or top.low() == 1 { return Amounts { factor, top, bottom } }

  // In the factor, a constant may cancel with a denominator.
  lowest = Ratio { ..factor, top: factor.top * top.low() }.reduced()
  prove every row: Size {
    is_small(lowest, 1, bottom.at(row))
      and amount(lowest, 1, bottom.at(row)) == amount(factor, top.low(), bottom.at(row))
  } by {
    constant_joins_factor(factor, top.low(), bottom.at(row), lowest)
  }

  Amounts { factor: lowest, top: series.one, bottom }
}

fn uniform(number: Ratio) -> Amounts {
  claim every row: Size { result.at(row) == number.number() }
  claim every sheet: Sheet { result.is_on(sheet) }

  Amounts { factor: number.reduced(), top: series.one, bottom: series.one }
}

// The same value in every row.
pub fn GroupValue.of(value: Value) -> GroupValue {
  claim result.unit == value.unit and every row: Size { result.at(row) == value.exact() }
  claim every sheet: Sheet { result.amounts.is_on(sheet) }

  GroupValue { amounts: uniform(value.amount), unit: value.unit }
}

pub fn Amounts.negated(self) -> Amounts {
  claim every row: Size { result.at(row) == @at(row).negated() }
  claim every sheet: Sheet { result.is_on(sheet) == @is_on(sheet) }

  prove every row: Size {
    amount(@factor.negated(), @top.at(row), @bottom.at(row)) == @at(row).negated()
  } by {
    arithmetic.negated_quotient(@factor.top * @top.at(row), @factor.bottom * @bottom.at(row))
  }

  Amounts { ..self, factor: @factor.negated() }
}

fn Amounts.inverse(self) -> Amounts {
  claim if succeeds {
    every row: Size { @at(row).top != 0 and result.at(row) == @at(row).inverse() }
  }

  claim if succeeds {
    every sheet: Sheet { result.is_on(sheet) == @is_on(sheet) }
  }

  if @top.low() <= 0 <= @top.high() { fail Problem.division_by_zero }
  (factor, bottom) = if @top.low() > 0 {
    (@factor.inverse(), @top)
  } else {
    (@factor.inverse().negated(), @top.negated())
  }

  prove every row: Size {
    is_small(factor, @bottom.at(row), bottom.at(row))
      and @at(row).top != 0
      and amount(factor, @bottom.at(row), bottom.at(row)) == @at(row).inverse()
  } by {
    inverse_of_amount(@factor, @top.at(row), @bottom.at(row), factor)
  }

  Amounts { factor, top: @bottom, bottom }
}

// A sum, before it's known to fit: each row is above / below * top / (a.bottom * b.bottom).
data Sum { above: Numerator, below: i128, top: Series } where above > 0, below > 0

// Counts both sides in the largest measure that their factors have in common.
fn unchecked_sum(a: Amounts, b: Amounts, edit sheet: Sheet) -> Sum {
  claim if succeeds {
    every row: Size {
      is_sum(result.above * result.top.at(row), result.below, a, b, row)
    }
  }

  claim sheet.extends(old sheet)
  claim if succeeds and a.is_on(old sheet) and b.is_on(old sheet) { sheet.has(result.top) }

  (above, shared) = (max(a.factor.top.gcd(b.factor.top), 1), a.factor.bottom.gcd(b.factor.bottom))
  (a_part, b_part) = (a.factor.bottom / shared, b.factor.bottom / shared)
  left =
    sheet.adjusted(sheet.product(a.top, b.bottom), checked(i128(a.factor.top / above) * b_part))
  right =
    sheet.adjusted(sheet.product(b.top, a.bottom), checked(i128(b.factor.top / above) * a_part))
  top = sheet.sum(left, right)
  prove every row: Size {
    is_sum(above * top.at(row), a_part * b.factor.bottom, a, b, row)
  } by {
    sum_in_common_measure(a, b, row, above, shared, left.at(row), right.at(row))
  }

  Sum { above, below: i128(a_part) * b.factor.bottom, top }
}

fn sum(a: Amounts, b: Amounts, edit sheet: Sheet) -> Amounts {
  claim if succeeds {
    every row: Size { result.at(row) == a.at(row).plus(b.at(row)) }
  }

  claim sheet.extends(old sheet)
  claim if succeeds and a.is_on(old sheet) and b.is_on(old sheet) { result.is_on(sheet) }

  Sum { above, below, top } = unchecked_sum(a, b, edit sheet)
  factor = Ratio { top: above, bottom: checked(below) }
  bottom = sheet.product(a.bottom, b.bottom)

  Amounts(factor, top, bottom)
}

fn product(a: Amounts, b: Amounts, edit sheet: Sheet) -> Amounts {
  claim if succeeds {
    every row: Size { result.at(row) == a.at(row).times(b.at(row)) }
  }

  claim sheet.extends(old sheet)
  claim if succeeds and a.is_on(old sheet) and b.is_on(old sheet) { result.is_on(sheet) }

  factor = a.factor.times(b.factor).reduced()
  (top, bottom) = (sheet.product(a.top, b.top), sheet.product(a.bottom, b.bottom))
  prove every row: Size {
    bottom.at(row) > 0 and amount(factor, top.at(row), bottom.at(row)) == a.at(row).times(b.at(row))
  } by {
    product_of_amounts(a, b, row, factor)
  }

  Amounts(factor, top, bottom)
}

fn rescaled(amounts: Amounts, from: Fraction, to: Fraction, edit memo: Memo) -> Amounts {
  proved require to.numerator > 0
  claim if succeeds {
    every row: Size {
      model.rescaled(amounts.at(row), from, to) returns found and result.at(row) == found
    }
  }

  claim if succeeds {
    every sheet: Sheet { result.is_on(sheet) or not amounts.is_on(sheet) }
  }

  if from == to { return amounts }
  factor = memo.rescale(amounts.factor, from, to).reduced()
  spec quotient = from.number().over(to.number())
  prove every row: Size {
    amount(factor, amounts.top.at(row), amounts.bottom.at(row)) == amounts.at(row).times(quotient)
  } by {
    multiple_of_amount(amounts, row, quotient, factor)
  }

  Amounts(factor, amounts.top, amounts.bottom)
}

fn converted(operand: GroupValue, to: Unit, edit memo: Memo, edit sheet: Sheet) -> Amounts {
  claim if succeeds {
    every row: Size {
      model.converted(operand.amounts.at(row), operand.unit, to) returns found
        and result.at(row) == found
    }
  }

  claim sheet.extends(old sheet)
  claim if succeeds and operand.amounts.is_on(old sheet) { result.is_on(sheet) }

  from = operand.unit
  if from.scale == to.scale and from.offset == to.offset { return operand.amounts }
  if not from.dimension.is_reading() {
    return rescaled(operand.amounts, from.scale, to.scale, edit memo)
  }

  above_zero = sum(operand.amounts, uniform(from.offset.ratio()), edit sheet)
  on_new_scale = rescaled(above_zero, from.scale, to.scale, edit memo)
  sum(on_new_scale, uniform(to.offset.ratio().negated()), edit sheet)
}

spec fn GroupValue.is_reading(self) -> Bool { @unit.dimension.is_reading() }
spec fn GroupValue.exponent(self, base: Base) -> Int { @unit.dimension.exponent(base) }

spec fn alike(a: GroupValue, b: GroupValue) -> Bool {
  a.unit.dimension.has_exponents_of(b.unit.dimension)
}

pub fn add(left: GroupValue, right: GroupValue, edit memo: Memo, edit sheet: Sheet) -> GroupValue {
  claim if succeeds {
    every row: Size {
      model.add(left.at(row), right.at(row)) returns found and result.at(row) == found
    }
  }

  claim sheet.extends(old sheet)
  claim if succeeds and left.amounts.is_on(old sheet) and right.amounts.is_on(old sheet) {
    result.amounts.is_on(sheet)
  }

  claim if succeeds {
    alike(left, right) and not (left.is_reading() and right.is_reading())
  }

  claim if succeeds {
    alike(result, left) and result.is_reading() == (left.is_reading() or right.is_reading())
  }

  dimension = left.unit.dimension.plus(right.unit.dimension)
  (start, change) = if left.unit.dimension == dimension { (left, right) } else { (right, left) }
  term = rescaled(change.amounts, change.unit.scale, start.unit.scale, edit memo)
  GroupValue { amounts: sum(start.amounts, term, edit sheet), unit: start.unit }
}

pub fn subtract(
  left: GroupValue,
  right: GroupValue,
  edit memo: Memo,
  edit sheet: Sheet,
) -> GroupValue {
  claim if succeeds {
    every row: Size {
      model.subtract(left.at(row), right.at(row)) returns found and result.at(row) == found
    }
  }

  claim sheet.extends(old sheet)
  claim if succeeds and left.amounts.is_on(old sheet) and right.amounts.is_on(old sheet) {
    result.amounts.is_on(sheet)
  }

  claim if succeeds {
    alike(left, right) and (left.is_reading() or not right.is_reading())
  }

  claim if succeeds {
    alike(result, left) and result.is_reading() == (left.is_reading() and not right.is_reading())
  }

  dimension = left.unit.dimension.minus(right.unit.dimension)
  term = converted(right, left.unit, edit memo, edit sheet)
  unit = if dimension.is_reading() {
    left.unit
  } else {
    difference_unit(dimension, left.unit.scale)
  }

  GroupValue { amounts: sum(left.amounts, term.negated(), edit sheet), unit }
}

pub fn multiply(
  left: GroupValue,
  right: GroupValue,
  edit memo: Memo,
  edit sheet: Sheet,
) -> GroupValue {
  claim if succeeds {
    every row: Size {
      model.multiply(left.at(row), right.at(row)) returns found and result.at(row) == found
    }
  }

  claim sheet.extends(old sheet)
  claim if succeeds and left.amounts.is_on(old sheet) and right.amounts.is_on(old sheet) {
    result.amounts.is_on(sheet)
  }

  claim if succeeds {
    not (left.is_reading() or right.is_reading() or result.is_reading())
      and Base.all.all(base => result.exponent(base) == left.exponent(base) + right.exponent(base))
  }

  dimension = left.unit.dimension.times(right.unit.dimension)
  proof arithmetic.inverse_is_undone(right.unit.scale.number())
  scale = memo.quotient(left.unit.scale, right.unit.scale.inverse())
  amounts = product(left.amounts, right.amounts, edit sheet)
  GroupValue { amounts, unit: difference_unit(dimension, scale) }
}

pub fn divide(
  left: GroupValue,
  right: GroupValue,
  edit memo: Memo,
  edit sheet: Sheet,
) -> GroupValue {
  claim if succeeds {
    every row: Size {
      model.divide(left.at(row), right.at(row)) returns found and result.at(row) == found
    }
  }

  claim sheet.extends(old sheet)
  claim if succeeds and left.amounts.is_on(old sheet) and right.amounts.is_on(old sheet) {
    result.amounts.is_on(sheet)
  }

  claim if succeeds {
    not (left.is_reading() or right.is_reading() or result.is_reading())
      and Base.all.all(base => result.exponent(base) == left.exponent(base) - right.exponent(base))
  }

  dimension = left.unit.dimension.over(right.unit.dimension)
  amounts = product(left.amounts, right.amounts.inverse(), edit sheet)
  scale = memo.quotient(left.unit.scale, right.unit.scale)
  GroupValue { amounts, unit: difference_unit(dimension, scale) }
}

pub fn absolute(operand: GroupValue, edit sheet: Sheet) -> GroupValue {
  claim if succeeds {
    every row: Size {
      model.absolute(operand.at(row)) returns found and result.at(row) == found
    }
  }

  claim sheet.extends(old sheet)
  claim if succeeds and operand.amounts.is_on(old sheet) { result.amounts.is_on(sheet) }
  claim if succeeds { not operand.is_reading() and result.unit == operand.unit }

  if operand.unit.dimension.is_reading() { fail Problem.reading_scaled }
  size = if operand.amounts.factor.top < 0 { operand.amounts.negated() } else { operand.amounts }
  top = sheet.absolute(size.top)
  prove every row: Size {
    is_small(size.factor, top.at(row), size.bottom.at(row))
      and amount(size.factor, top.at(row), size.bottom.at(row))
        == operand.amounts.at(row).absolute()
  } by {
    absolute_amount(operand.amounts, row, size.factor)
  }

  GroupValue { ..operand, amounts: Amounts { ..size, top } }
}

pub fn convert(operand: GroupValue, unit: Unit, edit memo: Memo, edit sheet: Sheet) -> GroupValue {
  claim if succeeds {
    every row: Size {
      model.convert(operand.at(row), unit) returns found and result.at(row) == found
    }
  }

  claim sheet.extends(old sheet)
  claim if succeeds and operand.amounts.is_on(old sheet) { result.amounts.is_on(sheet) }
  claim if succeeds {
    operand.unit.dimension.is_same_kind(unit.dimension) and result.unit == unit
  }

  operand.unit.dimension.check_same(unit.dimension)
  GroupValue { amounts: converted(operand, unit, edit memo, edit sheet), unit }
}

// Returns numbers that are below, at or above zero, as each row's left is less than, equal to or
// greater than its right.
pub fn compare(left: GroupValue, right: GroupValue, edit memo: Memo, edit sheet: Sheet) -> Series {
  claim if succeeds {
    every row: Size {
      model.compare(left.at(row), right.at(row)) returns found and sign(result.at(row)) == found
    }
  }

  claim sheet.extends(old sheet)
  claim if succeeds and left.amounts.is_on(old sheet) and right.amounts.is_on(old sheet) {
    sheet.has(result)
  }

  claim if succeeds { left.unit.dimension.is_same_kind(right.unit.dimension) }

  (a, b) = (left.amounts, convert(right, left.unit, edit memo, edit sheet).amounts)
  if a.is_above(b) { return series.one }
  if b.is_above(a) { return series.constant(-1) }
  difference = unchecked_sum(a, b.negated(), edit sheet)
  prove every row: Size { sign(difference.top.at(row)) == a.at(row).order(b.at(row)) } by {
    order_is_sign_of_difference(a, b, b.negated(), row, difference)
  }

  difference.top
}

// Whether the bounds show that each row's amount is above the other's.
fn Amounts.is_above(self, other: Amounts) -> Bool {
  claim if result {
    every row: Size {
      @at(row).order(other.at(row)) == 1 and other.at(row).order(@at(row)) == -1
    }
  }

  (lowest, highest) = (@lowest(), other.negated().lowest().negated())
  if lowest.compare(highest) <= 0 { return false }
  prove every row: Size {
    @at(row).order(other.at(row)) == 1 and other.at(row).order(@at(row)) == -1
  } by {
    arithmetic.bounds_give_order(
      @at(row),
      lowest.number(),
      other.at(row),
      other.negated().lowest().number(),
    )
  }

  true
}

// No row's amount is below this.
fn Amounts.lowest(self) -> Ratio {
  claim every row: Size { @at(row).order(result.number()) >= 0 } by {
    is_lower_bound(self, row, @top.low(), @top.high(), @bottom.low(), @bottom.high(), result)
  }

  top = min(@factor.top * @top.low(), @factor.top * @top.high())
  Ratio { top, bottom: @factor.bottom * (if top < 0 { @bottom.low() } else { @bottom.high() }) }
}
