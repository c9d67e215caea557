import ../../units
import ../ratio { Ratio }

fn number(n: Int) -> Value {
  Value { amount: Ratio { top: n, bottom: 1 }, unit: units.number }
}

fn outcome_for(x: Int, comparison: Comparison, limit: Int, is_limit_left: Bool) -> Bool {
  bytecode.holds(comparison, (if is_limit_left { limit - x } else { x - limit }).sign())
}

fn assumed(x: Int, comparison: Comparison, limit: Int, is_limit_left: Bool) -> Assumption {
  Assumption {
    limit: 0,
    was: number(limit),
    is_limit_left,
    comparison,
    rows: GroupValue.of(number(x)),
    outcome: outcome_for(x, comparison, limit, is_limit_left),
  }
}

test "an assumption never holds for a limit that would change the outcome" {
  (comparison, is_limit_left) = (each(Comparison.all), each(false, true))
  for x in -2..=2 {
    assumption = assumed(x, comparison, 0, is_limit_left)
    expect assumption.holds_for(number(0))
    for limit in -3..=3 {
      if assumption.holds_for(number(limit)) {
        expect outcome_for(x, comparison, limit, is_limit_left) == assumption.outcome
      }
    }
  }
}

test "an assumption holds for a limit that has moved away from the rows" {
  expect assumed(3, :greater, 5, false).holds_for(number(6))
  expect assumed(3, :less, 5, true).holds_for(number(6))
  expect assumed(7, :at_most, 5, false).holds_for(number(4))
}
