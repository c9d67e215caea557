fn wide(top: Int, bottom: Int = 1) -> Wide { Wide.of(Ratio { top, bottom }) }

fn each_way(number: Wide) -> List<i128?> {
  Direction.all.map(direction => number.rounded(direction).to_i128())
}

// The same number, with both of its terms past 128 bits.
fn widened(number: Wide) -> Wide {
  one = wide(Int.max_value(), Int.max_value())
  number.times(one).times(one).times(one)
}

// The answers are for nearest, up and down.
const halves_and_quarters: List<(Int, Int, [Int; 3])> = [
  (5, 2, [2, 3, 2]),
  (7, 2, [4, 4, 3]),
  (-5, 2, [-2, -2, -3]),
  (-7, 2, [-4, -3, -4]),
  (-1, 2, [0, 0, -1]),
  (11, 4, [3, 3, 2]),
  (-9, 4, [-2, -2, -3]),
  (-12, 4, [-3, -3, -3]),
  (0, 4, [0, 0, 0]),
]

test "each direction picks its whole number, however long the terms are" {
  for (top, bottom, answers) in halves_and_quarters {
    expected = answers.map(answer => some(i128(answer)))
    expect each_way(wide(top, bottom)) == expected
    expect each_way(widened(wide(top, bottom))) == expected
  }
}

test "a number may outgrow 128 bits and come back" {
  largest = wide(Int.max_value())
  square = largest.squared()
  thrice = square.plus(square).plus(square)
  expect thrice.rounded(:down).to_i128() is none
  expect thrice.plus(wide(1)).over(largest).over(largest).rounded(:up).to_i128() == 4
}

fn roots(square: Wide) -> List<i128?> {
  Direction.all.map(direction => square.rounded_root(direction).to_i128())
}

const squares: List<(Int, Int, [Int; 3])> = [
  (0, 1, [0, 0, 0]),
  (1, 1000, [0, 1, 0]),
  (1, 4, [0, 1, 0]),
  (26, 100, [1, 1, 0]),
  (2, 1, [1, 2, 1]),
  (9, 4, [2, 2, 1]),
  (4, 1, [2, 2, 2]),
  (25, 4, [2, 3, 2]),
  (626, 100, [3, 3, 2]),
]

test "each direction picks its root, however long the terms are" {
  for (top, bottom, answers) in squares {
    expected = answers.map(answer => some(i128(answer)))
    expect roots(wide(top, bottom)) == expected
    expect roots(widened(wide(top, bottom))) == expected
  }
}

test "a root is exact on either side of a large square" {
  n = each(1_518_500_249, 1_518_500_250, 1 << 53, Int.max_value())
  (square, root) = (wide(n).times(wide(n)), i128(n))
  expect roots(square) == [root, root, root]
  expect roots(square.plus(wide(1, 1000))) == [root, root + 1, root]
  expect roots(square.plus(wide(-1, 1000))) == [root, root, root - 1]
}
