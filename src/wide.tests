fn wide(top: Int, bottom: Int = 1) -> Wide { Wide.of(Ratio { top, bottom }) }

fn each_way(number: Wide) -> List<i128?> {
  Direction.all.map(direction => number.rounded(direction).to_i128())
}

// The same number, with both of its terms past 128 bits.
fn widened(number: Wide) -> Wide {
  one = wide(Int.max_value(), Int.max_value())
  number.times(one).times(one).times(one)
}

// The answers are for nearest, up and down.
const halves_and_quarters: List<(Int, Int, [Int; 3])> = [
  (5, 2, [2, 3, 2]),
  (7, 2, [4, 4, 3]),
  (-5, 2, [-2, -2, -3]),
  (-7, 2, [-4, -3, -4]),
  (-1, 2, [0, 0, -1]),
  (11, 4, [3, 3, 2]),
  (-9, 4, [-2, -2, -3]),
  (-12, 4, [-3, -3, -3]),
  (0, 4, [0, 0, 0]),
]

test "each direction picks its whole number, however long the terms are" {
  for (top, bottom, answers) in halves_and_quarters {
    expected = answers.map(answer => some(i128(answer)))
    expect each_way(wide(top, bottom)) == expected
    expect each_way(widened(wide(top, bottom))) == expected
  }
}

test "a number may outgrow 128 bits and come back" {
  largest = Ratio { top: Int.max_value(), bottom: 1 }
  square = Wide.of(largest).times(Wide.of(largest))
  thrice = square.plus(square).plus(square)
  expect thrice.rounded(:down).to_i128() is none
  expect thrice.plus(wide(1)).over(largest).over(largest).rounded(:up).to_i128() == 4
}
