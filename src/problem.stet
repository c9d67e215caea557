import ./dimension { Dimension }

// Why a calculation has no answer, or a procedure can't be defined.
pub type Problem =
  | different_dimensions(Dimension, Dimension)
  | two_readings_added
  | reading_mixed_with_difference
  | reading_scaled
  | overflow
  | exponent_overflow
  | division_by_zero
  | negative_root
  | scale_not_positive
  | step_not_positive
  | not_a_number
  // Holds the number of places that was asked for.
  | inexact_decimal(Size)
  | not_defined
  | already_defined
  | missing_batch
  // Holds the count that the procedure takes.
  | wrong_argument_count(Size)
  // Holds the width of a row.
  | ragged_batch(Size)
  | no_such_column
  | nothing_to_combine
  | out_of_scope
  | not_a_variable
  | unfinished_block
  | too_many_passes

pub Problem is Shown {
  fn text(self) -> Text {
    match self {
      :different_dimensions(left, right) => "the dimensions differ: {left} and {right}"
      :two_readings_added => "two readings can't be added"
      :reading_mixed_with_difference => "a reading can't stand for a difference, or the reverse"
      :reading_scaled => "a reading can't be multiplied, divided or stripped of its sign"
      :overflow => "overflow: a numerator or a denominator needs more than 63 bits"
      :exponent_overflow => "overflow: a dimension's exponent is outside -64 to 63"
      :division_by_zero => "division by zero"
      :negative_root => "a negative value has no square root"
      :scale_not_positive => "a unit's size has to be above zero"
      :step_not_positive => "a step has to be above zero"
      :not_a_number => "expected a number such as 25.4, 1.15e-5 or 5/9"
      :inexact_decimal(places) => "the fraction isn't exact at {places.with_noun("decimal place")}"
      :not_defined => "no procedure has that name"
      :already_defined => "a procedure already has that name"
      :missing_batch => "the procedure needs a batch, and wasn't given one"
      :wrong_argument_count(count) => "the procedure takes {count.with_noun("argument")}"
      :ragged_batch(width) => "the batch doesn't divide into rows of {width}"
      :no_such_column => "a row of that width has no such column"
      :nothing_to_combine => "there has to be at least one value to combine"
      :out_of_scope => "an operand is used outside the closure that made it"
      :not_a_variable => "only a variable can be set"
      :unfinished_block => "the body of a branch or a loop failed while it was being defined"
      :too_many_passes => "the loops made more passes than the machine's max_passes"
    }
  }
}

// A problem, and the procedure that it was in. If that was working on a row of a batch, `row` says
// which, counting from 0. A call that works on a column gives its own name as the procedure's.
pub data Fault { problem: Problem, procedure: Text, row: Size? = none }

pub Fault is Shown {
  fn text(self) -> Text {
    place: Text = if @row is some(row) { ", row {row}" } else { "" }
    "in \"{@procedure}\"{place}: {@problem}"
  }
}
