test "a factor is worked out again only when a scale changes" {
  (inch, millimeter) = (Fraction(254, 10_000), Fraction(1, 1000))
  var memo = Memo()
  for _ in 0..3 { expect memo.quotient(inch, millimeter) == Fraction(127, 5) }
  expect memo.misses == 1
  expect memo.quotient(inch, fraction.one) == inch
  expect memo.quotient(millimeter, fraction.one) == millimeter
  expect memo.misses == 3
}

test "a factor that overflows isn't remembered" {
  (huge, tiny) = (Fraction(1 << 40), Fraction(1, 1 << 40))
  var memo = Memo()
  expect memo.quotient(huge, fraction.one) == huge
  for _ in 0..2 { expect memo.quotient(huge, tiny) fails :overflow }
  expect memo.quotient(huge, fraction.one) == huge
}
