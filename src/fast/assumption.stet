// What some rows' path through a loop depended on, in comparing them with one of its limits.
import ../bytecode { Comparison }
import ../conversion { Memo }
import ../problem { Problem }
import ../spec/arithmetic
import ../spec/model { Exact }
import ../value { Value }
import ./group_value { GroupValue }
import ./series { Sheet }

// The limit with this index was `was`, and the comparison with `rows` came out as `outcome`. Only
// the unit and the bounds of `rows` are of use, since its sheet is gone.
pub data Assumption {
  limit: Size,
  was: Value,
  is_limit_left: Bool,
  comparison: Comparison,
  rows: GroupValue,
  outcome: Bool,
}

// Whether comparing the row with this limit has the outcome, and no fault.
pub spec fn Assumption.is_true_of(self, row: Size, limit: Exact) -> Bool {
  (left, right) = if @is_limit_left { (limit, @rows.at(row)) } else { (@rows.at(row), limit) }
  order = model.compare(left, right) catch _ { return false }
  bytecode.is_met(@comparison, order) == @outcome
}

pub spec fn Assumption.allows(self, limit: Exact) -> Bool {
  opaque

  claim result or limit != @was.exact()

  every row: Size {
    if @is_true_of(row, @was.exact()) { @is_true_of(row, limit) }
  }
}

// Whether each row would be sure to have the same outcome, and no fault, with this limit. Rows that
// weren't above the worst error so far won't be above a worse one.
pub fn Assumption.holds_for(self, limit: Value) -> Bool {
  claim if result { @allows(limit.exact()) }

  var memo = Memo(), no_rows = Sheet()
  (left, right) = if @is_limit_left {
    (GroupValue.of(limit), @rows)
  } else {
    (@rows, GroupValue.of(limit))
  }

  change = {
    _ = group_value.convert(right, left.unit, edit memo, edit no_rows)
    value.compare(limit, @was, edit memo)
  } catch Problem(_) {
    return false
  }

  is_sure = change == 0
    or (@comparison is not :equal | :not_equal
      and bytecode.holds(@comparison, if @is_limit_left { change } else { -change }) == @outcome)
  prove every row: Size {
    if is_sure and @is_true_of(row, @was.exact()) { @is_true_of(row, limit.exact()) }
  } by {
    keeps_outcome(self, row, limit.exact(), change)
  }

  is_sure
}

proof fn keeps_outcome(assumption: Assumption, row: Size, limit: Exact, change: Int) {
  spec was = assumption.was.exact()
  spec x = assumption.rows.at(row)
  spec moved = if assumption.is_limit_left { change } else { -change }

  require model.compare(limit, was) returns order and order == change
  require if assumption.is_limit_left {
    model.convert(x, limit.unit) succeeds
  } else {
    model.convert(limit, x.unit) succeeds
  }

  require assumption.is_true_of(row, was)
  require change == 0
    or (assumption.comparison is not :equal | :not_equal
      and bytecode.is_met(assumption.comparison, moved) == assumption.outcome)

  claim assumption.is_true_of(row, limit)

  model.compares_sizes(limit, was)
  model.compares_sizes(limit, x)
  model.compares_sizes(x, limit)
  model.compares_sizes(was, x)
  model.compares_sizes(x, was)
  arithmetic.orders_agree(limit.size(), was.size(), x.size())
}
