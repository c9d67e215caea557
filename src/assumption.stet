// What some rows' path through a loop depended on, in comparing them with one of its limits.
import ./bytecode { Comparison, Register }
import ./column { Column }
import ./conversion { Memo }
import ./problem { Problem }
import ./series { Sheet }
import ./value { Value }

// The limit was `was`, and the comparison with `rows` came out as `outcome`. Only the unit and the
// bounds of `rows` are of use, since its sheet is gone.
pub data Assumption {
  limit: Register,
  was: Value,
  is_limit_left: Bool,
  comparison: Comparison,
  rows: Column,
  outcome: Bool,
}

// Whether each row would be sure to have the same outcome, and no fault, with this limit. Rows that
// weren't above the worst error so far won't be above a worse one.
pub fn Assumption.holds_for(self, limit: Value) -> Bool {
  var memo = Memo(), no_rows = Sheet()
  (left, right) = if @is_limit_left { (Column.of(limit), @rows) } else { (@rows, Column.of(limit)) }
  change = {
    _ = column.convert(right, left.unit, edit memo, edit no_rows)
    value.compare(limit, @was, edit memo)
  } catch Problem(_) {
    return false
  }

  if change == 0 { return true }
  if @comparison is :equal | :not_equal { return false }
  bytecode.holds(@comparison, if @is_limit_left { change } else { -change }) == @outcome
}
