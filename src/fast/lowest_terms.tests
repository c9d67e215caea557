import random { Rng }
import ./series

// Compares each row with plain Euclid.
fn expect_lowest(tops: [Int], bottoms: [Int]) {
  var sheet = Sheet(), found = List.filled(tops.size, Fraction(-7, 11))
  sheet.start(tops.size)
  (top, bottom) = (sheet.load(i => tops[i]), sheet.load(i => bottoms[i]))
  rows = List.filled_by(tops.size, i => Row(i))
  fill(edit found, rows, Amounts(Ratio { top: 1, bottom: 1 }, top, bottom), sheet)
  for i, result in found {
    divisor = tops[i].gcd(bottoms[i])
    expect result.numerator == tops[i] / divisor and result.denominator == bottoms[i] / divisor
  }
}

fn any_number(edit rng: Rng, bits: Int) -> Int { 1 + rng.below(Int.max_value() >> (63 - bits)) }

fn any_smooth(edit rng: Rng, primes: [Int]) -> Int {
  var product = 1
  for _ in 0..rng.below(40) {
    product = product.checked_mul(primes[rng.below(primes.size)]) else break
  }

  product
}

test "rows with denominators of their own are reduced, whatever they have in common" (seed: u32) {
  var rng = random.new(seed), tops = List<Int>(), bottoms = List<Int>()
  bits = 2 + rng.below(62)
  for _ in 0..1 + rng.below(70) {
    shared = 1 + rng.below(bits - 1)
    common = any_number(edit rng, if rng.below(3) == 0 { shared } else { 1 })
    tops.push(common * any_number(edit rng, bits - shared) * [1, 1, -1, 0][rng.below(4)])
    bottoms.push(common * any_number(edit rng, bits - shared))
  }

  expect_lowest(tops, bottoms)
}

// A wrong guess would only make the code slow, so no other test would notice.
test "the floats guess right" (seed: u32) {
  var rng = random.new(seed), xs = [0; lanes], ys = [0; lanes]
  for k in 0..lanes {
    shared = 1 + rng.below(49)
    common = any_number(edit rng, if rng.below(3) == 0 { shared } else { 1 })
    xs[k] = common * any_number(edit rng, 1 + rng.below(50 - shared)) * min(rng.below(9), 1)
    ys[k] = common * any_number(edit rng, 1 + rng.below(50 - shared))
    if rng.below(2) == 0 { swap(edit xs[k], edit ys[k]) }
  }

  (x_counts, y_counts) = guess_bezout(xs, ys)
  for k in 0..lanes {
    expect i128(xs[k]) * x_counts[k] + i128(ys[k]) * y_counts[k] == xs[k].gcd(ys[k])
  }
}

test "rows are reduced at the edges of what floats hold" {
  edge = each(1 << 23, 1 << 24, 1 << 50, 1 << 52, 1 << 53, Int.max_value() - 2)
  numbers = [1, 2, 3, edge / 3 * 2, edge / 2 + 1, edge - 2, edge - 1, edge, edge + 1, edge + 2]
  for top in numbers {
    for bottom in numbers { expect_lowest([top, -top, 1], [bottom, bottom, 7]) }
  }
}

test "rows that share a denominator are reduced" (seed: u32) {
  var rng = random.new(seed)
  bottom = any_smooth(edit rng, if rng.below(4) == 0 { [2, 3, 5, 127] } else { [2, 3, 5, 5] })
  tops = List.filled_by(40, i => any_smooth(edit rng, [2, 3, 5, 7, 127]) * (i % 7 - 2).sign())
  expect_lowest(tops, List.filled(40, bottom))
}
