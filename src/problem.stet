// Why a calculation has no answer.
pub type Problem = overflow | division_by_zero

pub Problem is Shown {
  fn text(self) -> Text {
    match self {
      :overflow => "overflow: a numerator or a denominator needs more than 63 bits"
      :division_by_zero => "division by zero"
    }
  }
}
