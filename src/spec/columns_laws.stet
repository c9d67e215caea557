// What a column's total and mean come to in base units, with no word of how they're worked out. The
// code is proved to give what columns_model.stet does, and these hold of that. None of this is
// compiled.
import ../unit { Unit }
import ./arithmetic { Number }
import ./columns_model { values_of }
import ./model { Exact }

// In base units, with no limit on its size.
spec fn true_sum(values: [Exact]) -> Number {
  last = values.last() else return arithmetic.zero()
  true_sum(values[..values.size - 1]).plus(last.size())
}

spec fn are_all_like(values: [Exact], unit: Unit) -> Bool {
  every value in values { value.unit.dimension.is_same_kind(unit.dimension) }
}

// A total is never rounded, and never adds different dimensions or two readings.
pub proof fn total_is_exact(batch: [Exact], width: Size, column: Int, unit: Unit, amount: Number) {
  require columns_model.total(batch, width, column, unit) == :answer(amount)

  spec values = values_of(batch, width, column)
  claim are_all_like(values, unit) and (values.size < 2 or not unit.dimension.is_reading())
  claim if values.size == 0 {
    amount == arithmetic.zero()
  } else {
    Exact { amount, unit }.size() == true_sum(values)
  }

  sum_is_exact(values, unit, amount)
  arithmetic.one_more_time(Number.of(values.size, 1), 0)
}

// Nor is a mean. The unit has no part in its size, so for readings nor does the scale's zero.
pub proof fn mean_is_exact(batch: [Exact], width: Size, column: Int, unit: Unit, amount: Number) {
  require columns_model.mean(batch, width, column, unit) == :answer(amount)

  spec values = values_of(batch, width, column)
  claim values.size > 0 and are_all_like(values, unit)
  claim Exact { amount, unit }.size().times(Number.of(values.size, 1)) == true_sum(values)

  (count, offset) = (Number.of(values.size, 1), unit.offset.number())
  if columns_model.sum(values, unit) is some(sum) {
    sum_is_exact(values, unit, sum)
    arithmetic.quotient_is_undone(sum, count)
    arithmetic.factors_swap(amount.plus(offset), unit.scale.number(), count)
    arithmetic.product_distributes(amount, offset, count)
  }
}

// Each amount leaves out the unit's offset once.
proof fn sum_is_exact(values: [Exact], unit: Unit, sum: Number) {
  require columns_model.sum(values, unit) == some(sum)

  spec (offset, scale) = (unit.offset.number(), unit.scale.number())
  claim are_all_like(values, unit)
  claim sum.plus(offset.times(Number.of(values.size, 1))).times(scale) == true_sum(values)

  arithmetic.one_more_time(offset, values.size - 1)
  arithmetic.one_more_time(scale, 0)
  arithmetic.zero_adds_nothing(sum)
  if values.last() is some(last)
      and columns_model.sum(values[..values.size - 1], unit) is some(earlier)
      and model.convert(last, unit) returns term {
    offsets = offset.times(Number.of(values.size - 1, 1))
    sum_is_exact(values[..values.size - 1], unit, earlier)
    model.conversion_keeps_size(last, unit)

    arithmetic.sums_regroup(earlier, term.amount, offsets, offset)
    arithmetic.product_distributes(earlier.plus(offsets), term.amount.plus(offset), scale)
  }
}
