part of series

// A column of any height. Rows past its end repeat its last x, so every series has a number for
// every row.
spec type Xs { items: List<Int> } where items.size > 0

spec fn Xs.of(items: [Int]) -> Xs {
  require items.size > 0

  Xs { items }
}

spec fn Xs.at(self, row: Int) -> Int { @items[max(0, min(row, @items.size - 1))] }

spec fn Operation.exactly(self, x: Int, y: Int) -> Int {
  match self {
    :sum => x + y
    :product => x * y
    :same => x
    :absolute => x.abs()
  }
}

spec fn results(operation: Operation, a: Series, b: Series) -> Xs {
  opaque

  claim every row: Size { result.at(row) == operation.exactly(a.at(row), b.at(row)) }

  height = max(a.xs.items.size, b.xs.items.size)
  Xs.of(range_list(0, height).map(row => operation.exactly(a.at(row), b.at(row))))
}

proof fn product_is_between_corners(a: Int, x: Int, b: Int, c: Int, y: Int, d: Int) {
  require a <= x <= b, c <= y <= d
  claim min(min(a * c, a * d), min(b * c, b * d)) <= x * y
  claim x * y <= max(max(a * c, a * d), max(b * c, b * d))
}
