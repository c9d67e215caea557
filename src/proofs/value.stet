part of value

// What the model's arithmetic comes to in base units.

proof fn adds_sizes(left: Exact, right: Exact) {
  claim if model.add(left, right) returns sum { sum.size() == left.size().plus(right.size()) }

  if not right.unit.dimension.is_reading() { adds_difference(left, right) }
  if not left.unit.dimension.is_reading() { adds_difference(right, left) }
  arithmetic.terms_swap(left.size(), right.size(), arithmetic.zero())
}

proof fn adds_difference(start: Exact, change: Exact) {
  require not change.unit.dimension.is_reading()
  claim if model.rescaled(change.amount, change.unit.scale, start.unit.scale) returns term {
    Exact { ..start, amount: start.amount.plus(term) }.size() == start.size().plus(change.size())
  }

  (from, to) = (change.unit.scale, start.unit.scale)
  offset = start.unit.offset.number()
  model.size_has_sign(change)
  arithmetic.scales_cancel(change.amount, from.number(), to.number())
  if model.rescaled(change.amount, from, to) returns term {
    arithmetic.terms_swap(start.amount, term, offset)
    arithmetic.product_distributes(start.amount.plus(offset), term, to.number())
  }
}

proof fn subtracts_sizes(left: Exact, right: Exact) {
  claim if model.subtract(left, right) returns rest {
    rest.size().plus(right.size()) == left.size()
  }

  if model.subtract(left, right) returns rest
      and model.converted(right.amount, right.unit, left.unit) returns term {
    arithmetic.sum_is_undone(left.amount, term)
    if right.unit.dimension.is_reading() {
      offset = left.unit.offset.number()
      model.conversion_keeps_size(right, left.unit)
      prove Exact { ..left, amount: term }.size() == right.size()
      arithmetic.zero_adds_nothing(left.amount)
      arithmetic.sums_regroup(rest.amount, term, arithmetic.zero(), offset)
      arithmetic.terms_swap(offset, arithmetic.zero(), offset)
      arithmetic.product_distributes(rest.amount, term.plus(offset), left.unit.scale.number())
    } else {
      adds_difference(rest, right)
    }
  }
}

proof fn multiplies_sizes(left: Exact, right: Exact) {
  claim if model.multiply(left, right) returns product {
    product.size() == left.size().times(right.size())
  }

  if model.multiply(left, right) returns product {
    model.size_has_sign(left)
    model.size_has_sign(right)
    model.size_has_sign(product)
    (left_scale, right_scale) = (left.unit.scale.number(), right.unit.scale.number())
    arithmetic.products_regroup(left.amount, right.amount, left_scale, right_scale)
  }
}

proof fn divides_sizes(left: Exact, right: Exact) {
  claim if model.divide(left, right) returns quotient {
    right.size().top != 0 and quotient.size().times(right.size()) == left.size()
  }

  if model.divide(left, right) returns quotient {
    model.size_has_sign(left)
    model.size_has_sign(right)
    model.size_has_sign(quotient)
    (scale, right_scale) = (quotient.unit.scale.number(), right.unit.scale.number())
    arithmetic.products_regroup(quotient.amount, scale, right.amount, right_scale)
    arithmetic.quotient_is_undone(left.amount, right.amount)
    arithmetic.quotient_is_undone(left.unit.scale.number(), right_scale)
  }
}
