// Why a calculation has no answer.
pub type Problem = overflow | division_by_zero | not_a_number

pub Problem is Shown {
  fn text(self) -> Text {
    match self {
      :overflow => "overflow: a numerator or a denominator needs more than 63 bits"
      :division_by_zero => "division by zero"
      :not_a_number => "expected a number such as 25.4, 1.15e-5 or 5/9"
    }
  }
}
