part of group_value

// Is factor * top / bottom.
pub spec fn amount(factor: Ratio, top: Int, bottom: Int) -> Number {
  opaque

  require bottom > 0
  claim if is_small(factor, top, bottom) { result.fits() }

  proof arithmetic.small_terms_fit(factor.top * top, factor.bottom * bottom)

  Number.of(factor.top * top, factor.bottom * bottom)
}

spec fn is_small(factor: Ratio, top: Int, bottom: Int) -> Bool {
  opaque

  claim bottom > 0 or not result

  bottom > 0 and (factor.top * top).abs() < 1 << 63 and factor.bottom * bottom < 1 << 63
}

proof fn constant_joins_factor(factor: Ratio, top: Int, bottom: Int, lowest: Ratio) {
  require is_small(factor, top, bottom), divisors.gcd(lowest.top, lowest.bottom) == 1
  require lowest.number() == Number.of(factor.top * top, factor.bottom)
  claim is_small(lowest, 1, bottom) and amount(lowest, 1, bottom) == amount(factor, top, bottom)

  arithmetic.lowest_terms(lowest.top, lowest.bottom)
  arithmetic.lowest_terms(factor.top * top, factor.bottom)
  arithmetic.equal_quotients(
    lowest.top,
    lowest.bottom * bottom,
    factor.top * top,
    factor.bottom * bottom,
  )
}

proof fn inverse_of_amount(factor: Ratio, top: Int, bottom: Int, inverse: Ratio) {
  require is_small(factor, top, bottom), top != 0, factor.top != 0
  require inverse.bottom == factor.top.abs()
  require inverse.top == if (factor.top > 0) == (top > 0) { factor.bottom } else { -factor.bottom }
  claim is_small(inverse, bottom, top.abs()) and amount(factor, top, bottom).top != 0
  claim amount(inverse, bottom, top.abs()) == amount(factor, top, bottom).inverse()

  arithmetic.inverse_of_quotient(factor.top * top, factor.bottom * bottom)
}

// Whether a row's sum is top / below, divided by both of its bottoms.
spec fn is_sum(top: Int, below: Int, a: Amounts, b: Amounts, row: Size) -> Bool {
  bottom = below * (a.bottom.at(row) * b.bottom.at(row))
  bottom > 0 and Number.of(top, bottom) == a.at(row).plus(b.at(row))
}

proof fn sum_in_common_measure(
  a: Amounts,
  b: Amounts,
  row: Size,
  above: Int,
  shared: Int,
  left: Int,
  right: Int,
) {
  require above > 0, a.factor.top % above == 0, b.factor.top % above == 0
  require shared > 0, a.factor.bottom % shared == 0, b.factor.bottom % shared == 0

  spec a_part = a.factor.bottom / shared
  spec b_part = b.factor.bottom / shared

  require left == a.top.at(row) * b.bottom.at(row) * (a.factor.top / above * b_part)
  require right == b.top.at(row) * a.bottom.at(row) * (b.factor.top / above * a_part)

  claim is_sum(above * (left + right), a_part * b.factor.bottom, a, b, row)

  (p, q) = (a.factor.top * a.top.at(row), a.factor.bottom * a.bottom.at(row))
  (r, s) = (b.factor.top * b.top.at(row), b.factor.bottom * b.bottom.at(row))
  bottom = a_part * b.factor.bottom * (a.bottom.at(row) * b.bottom.at(row))
  arithmetic.sum_of_quotients(p, q, r, s)
  arithmetic.common_factor_cancels(above * (left + right), bottom, shared, p * s + r * q, q * s)
}

proof fn factor_is_replaced(factor: Ratio, above: Int, below: Int, top: Int, bottom: Int) {
  require below > 0, bottom > 0, factor.number() == Number.of(above, below)
  claim amount(factor, top, bottom) == Number.of(above * top, below * bottom)

  arithmetic.equal_quotients(factor.top, factor.bottom, above, below)
  arithmetic.equal_quotients(factor.top * top, factor.bottom * bottom, above * top, below * bottom)
}

proof fn product_of_amounts(a: Amounts, b: Amounts, row: Size, factor: Ratio) {
  require factor.number() == a.factor.number().times(b.factor.number())

  spec top = a.top.at(row) * b.top.at(row)
  spec bottom = a.bottom.at(row) * b.bottom.at(row)
  claim bottom > 0 and amount(factor, top, bottom) == a.at(row).times(b.at(row))

  (f, g) = (a.factor, b.factor)
  factor_is_replaced(factor, f.top * g.top, f.bottom * g.bottom, top, bottom)
  arithmetic.product_of_quotients(
    f.top * a.top.at(row),
    f.bottom * a.bottom.at(row),
    g.top * b.top.at(row),
    g.bottom * b.bottom.at(row),
  )
}

proof fn multiple_of_amount(a: Amounts, row: Size, multiple: Number, factor: Ratio) {
  require factor.number() == a.factor.number().times(multiple)
  claim amount(factor, a.top.at(row), a.bottom.at(row)) == a.at(row).times(multiple)

  (f, top, bottom) = (a.factor, a.top.at(row), a.bottom.at(row))
  arithmetic.in_lowest_terms(multiple)
  arithmetic.product_of_quotients(f.top, f.bottom, multiple.top, multiple.bottom)
  factor_is_replaced(factor, f.top * multiple.top, f.bottom * multiple.bottom, top, bottom)
  arithmetic.product_of_quotients(f.top * top, f.bottom * bottom, multiple.top, multiple.bottom)
}

proof fn absolute_amount(a: Amounts, row: Size, size: Ratio) {
  require size.top == a.factor.top.abs(), size.bottom == a.factor.bottom

  spec top = a.top.at(row)
  spec bottom = a.bottom.at(row)
  claim is_small(size, top.abs(), bottom)
  claim amount(size, top.abs(), bottom) == a.at(row).absolute()

  prove size.top * top.abs() == (a.factor.top * top).abs()
  arithmetic.negated_quotient(a.factor.top * top, a.factor.bottom * bottom)
}

proof fn order_is_sign_of_difference(
  a: Amounts,
  b: Amounts,
  negated: Amounts,
  row: Size,
  sum: Sum,
) {
  require negated.at(row) == b.at(row).negated()
  require is_sum(sum.above * sum.top.at(row), sum.below, a, negated, row)
  claim sign(sum.top.at(row)) == a.at(row).order(b.at(row))

  bottom = sum.below * (a.bottom.at(row) * negated.bottom.at(row))
  arithmetic.lowest_terms(sum.above * sum.top.at(row), bottom)
  arithmetic.order_by_difference(a.at(row), b.at(row))
}

proof fn is_lower_bound(
  a: Amounts,
  row: Size,
  low: Int,
  high: Int,
  least_bottom: Int,
  most_bottom: Int,
  bound: Ratio,
) {
  require low <= a.top.at(row) <= high, least_bottom <= a.bottom.at(row) <= most_bottom
  require bound.top == min(a.factor.top * low, a.factor.top * high)
  require bound.bottom == a.factor.bottom * (if bound.top < 0 { least_bottom } else { most_bottom })
  claim a.at(row).order(bound.number()) >= 0

  (top, bottom) = (a.factor.top * a.top.at(row), a.factor.bottom * a.bottom.at(row))
  prove bound.top * bottom <= bound.top * bound.bottom <= top * bound.bottom
  arithmetic.order_of_quotients(top, bottom, bound.top, bound.bottom)
}
