// Puts a whole group's results in lowest terms. One at a time, that takes longer than all the rest
// of the work, since each step of Euclid's algorithm waits for the last and ends unpredictably.
import ./column { Amounts }
import ./fraction { Fraction }
import ./ratio { Ratio }
import ./series { Sheet }

// Calls `keep` with each row's index and its amount.
pub inline fn for_each(amounts: Amounts, sheet: Sheet, keep: fn(Size, Fraction)) {
  Amounts { factor, top, bottom } = amounts
  (xs, ys) = (sheet.column(top), sheet.column(bottom))
  if bottom.is_constant() {
    shared = SharedBottom(factor.bottom * bottom.low())
    for i, x in xs { keep(i, shared.reduce(factor.top * top.of(x))) }
    return
  }

  var tops = [0; lanes], bottoms = [1; lanes]
  for start in 0..xs.size by lanes {
    count = min(lanes, xs.size - start)
    for k in 0..count {
      tops[k] = factor.top * top.of(xs[start + k])
      bottoms[k] = factor.bottom * bottom.of(ys[start + k])
    }

    reduce_lanes(edit tops, edit bottoms)
    for k in 0..count {
      keep(start + k, fraction.already_reduced(tops[k], bottoms[k]))
    }
  }
}

// A decimal's denominator is twos and fives, and Fahrenheit adds threes. A number's remainder by
// `modulus` says how many threes and fives it has, up to three and four of them.
const modulus = 27 * 625
const divisors: List<Int> = List.filled_by(20, i => 3.pow(i / 5) * 5.pow(i % 5))

const divisor_of_remainder: List<u8> = List.filled_by(
  modulus,
  r => u8(divisors.find(r.gcd(modulus)) else panic("it divides the modulus")),
)

// For each of `divisors`, what it has in common with the bottom, and the bottom divided by that.
// What's in common is 0 if a number with that divisor could have more in common.
type SharedBottom { bottom: Int, common: [Int; 20] = [0; 20], quotients: [Int; 20] = [0; 20] }

fn SharedBottom.new(bottom: Int) -> SharedBottom {
  var shared = SharedBottom { bottom }, rest = bottom >> bottom.trailing_zeros()
  var threes = 0, fives = 0
  while rest % 3 == 0 { (rest, threes) = (rest / 3, threes + 1) }
  while rest % 5 == 0 { (rest, fives) = (rest / 5, fives + 1) }
  if rest != 1 { return shared }
  for i in 0..20 {
    if (i / 5 == 3 and threes > 3) or (i % 5 == 4 and fives > 4) { continue }
    shared.common[i] = divisors[min(i / 5, threes) * 5 + min(i % 5, fives)]
    shared.quotients[i] = bottom / shared.common[i]
  }

  shared
}

inline fn SharedBottom.reduce(self, top: Int) -> Fraction {
  i = divisor_of_remainder[Int(u64(top.abs()) % modulus)]
  if @common[i] == 0 { return fraction.reduce(Ratio { top, bottom: @bottom }) }
  twos = (top | @bottom).trailing_zeros()
  fraction.already_reduced((top / @common[i]) >> twos, @quotients[i] >> twos)
}

const lanes = 32

// Floats hold whole numbers exactly up to twice these, which leaves room for Euclid's products.
const most_in_f64 = 1 << 52
const most_in_f32: F64 = 8_388_608.0

// Takes Euclid's steps for all the lanes side by side. Vectors can only divide floats.
simd fn reduce_lanes(edit tops: [Int; lanes], edit bottoms: [Int; lanes]) {
  var a = [0.0; lanes], b = [0.0; lanes]
  for k in 0..lanes {
    var top = tops[k].abs(), bottom = bottoms[k]
    while max(top, bottom) > most_in_f64 {
      (top, bottom) = (min(top, bottom), max(top, bottom))
      if top == 0 { return reduce_singly(edit tops, edit bottoms) }
      bottom %= top
    }

    (a[k], b[k]) = (F64(top), F64(bottom))
  }

  loop {
    for k in 0..lanes { a[k] = remainder(a[k], b[k]) }
    for k in 0..lanes { b[k] = remainder(b[k], a[k]) }
    var is_large = false
    for k in 0..lanes { is_large |= (a[k].abs() > most_in_f32) & (b[k] != 0.0) }
    if not is_large { break }
  }

  var c = [F32(0); lanes], d = [F32(0); lanes]
  for k in 0..lanes {
    is_done = (a[k] == 0.0) | (b[k] == 0.0)
    (c[k], d[k]) = (F32(if is_done { 0.0 } else { a[k] }), F32(if is_done { 0.0 } else { b[k] }))
  }

  loop {
    for k in 0..lanes { c[k] = short_remainder(c[k], d[k]) }
    for k in 0..lanes { d[k] = short_remainder(d[k], c[k]) }
    var goes_on = false
    for k in 0..lanes { goes_on |= c[k] * d[k] != 0.0 }
    if not goes_on { break }
  }

  for k in 0..lanes {
    a[k] = (if c[k] + d[k] == 0.0 { a[k] + b[k] } else { F64(c[k] + d[k]) }).abs()
  }

  for k in 0..lanes {
    divisor = a[k].to_int() else panic("a divisor is a whole number")
    (tops[k], bottoms[k]) = (tops[k] / divisor, bottoms[k] / divisor)
  }
}

// How far a is from the nearest multiple of b. That's a itself if b is 0.
inline fn remainder(a: F64, b: F64) -> F64 {
  rest = a - (a / b).round_half_even() * b
  if b == 0.0 { a } else { rest }
}

inline fn short_remainder(a: F32, b: F32) -> F32 {
  rest = a - (a / b).round_half_even() * b
  if b == 0.0 { a } else { rest }
}

fn reduce_singly(edit tops: [Int; lanes], edit bottoms: [Int; lanes]) {
  for k in 0..lanes {
    lowest = Ratio { top: tops[k], bottom: bottoms[k] }.reduced()
    (tops[k], bottoms[k]) = (lowest.top, lowest.bottom)
  }
}
