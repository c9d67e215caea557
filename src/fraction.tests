test "a fraction is kept in lowest terms, with its sign on top" {
  expect "{Fraction(254, 10)}" == "127/5"
  expect "{Fraction(3, -6)}" == "-1/2"
  expect "{Fraction(0, -7)}" == "0"
  expect Fraction(-4, -2) == Fraction(2)
}

test "a fraction that can't be held is refused" {
  expect Fraction(1, 0) fails :division_by_zero
  expect Fraction(Int.min_value()) fails :overflow
  expect Fraction(1, Int.min_value()) fails :overflow
  expect Fraction(Int.min_value(), 2) == Fraction(-(1 << 62))
}

test "fractions compare by value" {
  expect Fraction(1, 3).compare(Fraction(1, 2)) == -1
  expect Fraction(2, 6).compare(Fraction(1, 3)) == 0
  expect Fraction(Int.max_value()).compare(Fraction(1, Int.max_value())) == 1
}
