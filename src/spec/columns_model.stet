// What a column's total and its mean are, in Numbers. None of this is compiled.
import ../unit { Unit }
import ./arithmetic { Number }
import ./model { Exact }
import ./semantics { Outcome }

// The values in one column of a batch.
pub spec fn values_of(batch: [Exact], width: Int, column: Int) -> [Exact] {
  opaque

  require 0 <= column < width
  claim result.size == batch.size / width
  claim every row, value in result { batch.get(row * width + column) == some(value) }

  range_list(0, batch.size / width).map(row => batch[row * width + column])
}

// What refuses the total and the mean alike, if anything does.
pub spec fn first_fault(batch: [Exact], width: Size, column: Int, unit: Unit) -> Outcome? {
  if not (0 <= column < width) { return :fault(:no_such_column, none) }
  if batch.size % width != 0 { return :fault(:ragged_batch(width), none) }
  values = values_of(batch, width, column)
  row = try values.find_where(value => model.convert(value, unit) fails)
  _ = model.convert(values[row], unit) catch problem { return :fault(problem, row) }
  none
}

// The sum of the values' amounts in that unit. It's none if a sum on the way doesn't fit.
pub spec fn sum(values: [Exact], unit: Unit) -> Number? {
  last = values.last() else return arithmetic.zero()
  earlier = try sum(values[..values.size - 1], unit)
  term = model.convert(last, unit) catch _ { return none }
  if earlier.plus(term.amount).fits() { earlier.plus(term.amount) } else { none }
}

pub spec fn total(batch: [Exact], width: Size, column: Int, unit: Unit) -> Outcome {
  if first_fault(batch, width, column, unit) is some(fault) { return fault }
  values = values_of(batch, width, column)
  if unit.dimension.is_reading() and values.size > 1 { return :fault(:two_readings_added, none) }
  if sum(values, unit) is some(found) { :answer(found) } else { :fault(:overflow, none) }
}

pub spec fn mean(batch: [Exact], width: Size, column: Int, unit: Unit) -> Outcome {
  if first_fault(batch, width, column, unit) is some(fault) { return fault }
  values = values_of(batch, width, column)
  if values.size == 0 { return :fault(:division_by_zero, none) }
  all = sum(values, unit) else return :fault(:overflow, none)
  found = all.over(Number.of(values.size, 1))
  if found.fits() { :answer(found) } else { :fault(:overflow, none) }
}
