// The total and the mean of a batch's column, outside any procedure.
import ./conversion { Memo }
import ./fraction { Fraction }
import ./problem { Fault }
import ./ratio { Ratio }
import ./rows { Rows }
import ./spec/columns_model
import ./spec/model { Exact }
import ./spec/semantics { refusal }
import ./unit { Unit }
import ./value { Value }

pub fn total(batch: Rows, width: Size, column: Int, unit: Unit) -> Fraction {
  spec expected = columns_model.total(batch.items(), width, column, unit)
  claim if succeeds { expected == :answer(result.number()) }
  claim if fails fault { expected == refusal(fault) }

  procedure = "column total"
  sum = add_up(batch, width, column, unit, procedure)
  if unit.dimension.is_reading() and batch.size() / width > 1 {
    fail Fault { problem: :two_readings_added, procedure }
  }

  fraction.reduce(sum else fail Fault { problem: :overflow, procedure })
}

// Readings have a mean. Their amounts are how far each is from the scale's zero, and moving that
// zero moves the mean's amount just as far.
pub fn mean(batch: Rows, width: Size, column: Int, unit: Unit) -> Fraction {
  spec expected = columns_model.mean(batch.items(), width, column, unit)
  claim if succeeds { expected == :answer(result.number()) }
  claim if fails fault { expected == refusal(fault) }

  procedure = "column mean"
  sum = add_up(batch, width, column, unit, procedure)
    else fail Fault { problem: :overflow, procedure }
  count = Ratio { top: batch.size() / width, bottom: 1 }
  fraction.reduce(sum.over(count)) catch problem { fail Fault { problem, procedure } }
}

// Converts each of the column's values to `unit`, and adds up their amounts. It's none if that
// overflows, which doesn't hide a later row that can't be converted.
fn add_up(batch: Rows, width: Size, column: Int, unit: Unit, procedure: Str) -> Ratio? {
  spec expected = columns_model.first_fault(batch.items(), width, column, unit)
  claim if fails fault { expected == some(refusal(fault)) }
  claim if succeeds {
    expected is none and is_sum(result, columns_model.values_of(batch.items(), width, column), unit)
  }

  if not (0 <= column < width) { fail Fault { problem: :no_such_column, procedure } }
  if batch.size() % width != 0 { fail Fault { problem: :ragged_batch(width), procedure } }

  var sum: Ratio? = fraction.zero.ratio(), memo = Memo()
  spec values = columns_model.values_of(batch.items(), width, column)
  for row in 0..batch.size() / width {
    invariant every done in 0..row { model.convert(values[done], unit) succeeds }
    invariant is_sum(sum, values[..row], unit)

    term = value.convert(Value.of(batch.at(row * width + column)), unit, edit memo) catch problem {
      fail Fault { problem, procedure, row }
    }

    if sum is some(so_far) {
      sum = some(so_far.plus(term.amount)) catch _ { none }
    }
  }

  sum
}

spec fn is_sum(sum: Ratio?, values: [Exact], unit: Unit) -> Bool {
  columns_model.sum(values, unit) == sum.map(ratio => ratio.number())
}
