// Puts a whole group's results in lowest terms. One at a time, that takes longer than all the rest
// of the work, since each step of Euclid's algorithm waits for the last and ends unpredictably.
import ../fraction { Fraction }
import ../ratio { Denominator, Numerator, Ratio }
import ../spec/arithmetic { Number }
import ../spec/divisors { divides, gcd }
import ./chunk { Row }
import ./group_value { Amounts }
import ./series { Sheet }

part proofs/lowest_terms

// Gives each of a group's rows its amount as its result.
pub fn fill(edit results: [Fraction], rows: [Row], amounts: Amounts, sheet: Sheet) {
  proved require amounts.is_on(sheet), sheet.height == rows.size, chunk.are_rising(rows)
  claim has_filled(old results, results, rows, amounts, rows.size)

  Amounts { factor, top, bottom } = amounts
  (xs, ys) = (sheet.column(top), sheet.column(bottom))
  if bottom.is_constant() {
    shared = SharedBottom(factor.bottom * bottom.low())
    for i, x in xs {
      invariant has_filled(old results, results, rows, amounts, i)

      results[rows[i]] = shared.reduce(factor.top * top.of(x))
    }

    return
  }

  var unreduced = [Ratio { top: 0, bottom: 1 }; lanes], reduced = [fraction.zero; lanes]
  var start = 0
  while start < xs.size {
    invariant 0 <= start <= xs.size and has_filled(old results, results, rows, amounts, start)

    count = min(lanes, xs.size - start)
    for k in 0..count {
      invariant every j in 0..k { unreduced[j].number() == amounts.at(start + j) }

      unreduced[k] = Ratio {
        top: factor.top * top.of(xs[start + k]),
        bottom: factor.bottom * bottom.of(ys[start + k]),
      }
    }

    reduce_lanes(unreduced, edit reduced)
    for k in 0..count {
      invariant has_filled(old results, results, rows, amounts, start + k)

      results[rows[start + k]] = reduced[k]
    }

    start += count
  }
}

// That many of the rows have their results, and nothing else has changed.
pub spec fn has_filled(
  before: [Fraction],
  after: [Fraction],
  rows: [Row],
  amounts: Amounts,
  count: Int,
) -> Bool {
  after.size == before.size
    and (every i, row in rows {
      i >= count or (after.get(row) is some(found) and found.number() == amounts.at(i))
    })
    and every row in 0..before.size {
      after[row] == before[row] or any member in rows { member == row }
    }
}

// A decimal's denominator is twos and fives, and Fahrenheit adds threes. A number's remainder by
// `modulus` says how many threes and fives it has, up to three and four of them.
const modulus = 27 * 625
const small_divisors: List<Denominator> = List.filled_by(20, i => 3.pow(i / 5) * 5.pow(i % 5))

// For each remainder, which of `small_divisors` it has in common with the modulus.
type RemainderTable { indexes: List<u8> }
  claim @indexes.size == modulus
  claim every r in 0..modulus { small_divisors.get(@indexes[r]) == gcd(r, modulus) }

const remainders = RemainderTable()

fn RemainderTable.new() -> RemainderTable {
  var indexes = List<u8>()
  for r in 0..modulus {
    invariant indexes.size == r

    proof divisors.int_gcd_is_gcd(r, modulus)
    indexes.push(u8(small_divisors.find(r.gcd(modulus)) else panic("it divides the modulus")))
  }

  RemainderTable { indexes }
}

// For each of `small_divisors`, what it has in common with the bottom, and the bottom divided by
// that. What's in common is 0 if a number with that divisor could have more in common.
type SharedBottom { bottom: Denominator, common: [Int; 20], quotients: [Int; 20] }
  claim every i in 0..20 {
    @common[i] == 0 or is_shortcut(small_divisors[i], @common[i], @quotients[i], @bottom)
  }

fn SharedBottom.new(bottom: Denominator) -> SharedBottom {
  claim result.bottom == bottom

  var commons = [0; 20], quotients = [0; 20]
  if has_only_small_primes(bottom) {
    for i in 0..20 {
      divisor = small_divisors[i]
      common = divisor.gcd(bottom % divisor)
      quotient = bottom / common
      if (common % 27 == 0 and quotient % 3 == 0) or (common % 625 == 0 and quotient % 5 == 0) {
        continue
      }

      proof divisors.int_gcd_is_gcd(divisor, bottom % divisor)
      prove common == gcd(bottom, divisor)
      (commons[i], quotients[i]) = (common, quotient)
    }
  }

  SharedBottom { bottom, common: commons, quotients }
}

fn has_only_small_primes(number: Denominator) -> Bool {
  claim if result { is_smooth(number) }

  var rest = number >> number.trailing_zeros()
  prove keeps_large_primes(number, rest) by { odd_part_keeps_large_primes(number) }
  while rest % 3 == 0 { rest /= 3 }

  while rest % 5 == 0 {
    invariant keeps_large_primes(number, rest)

    rest /= 5
  }

  rest == 1
}

inline fn SharedBottom.reduce(self, top: Numerator) -> Fraction {
  claim result.number() == Number.of(top, @bottom)

  i = remainders.indexes[Int(u64(top.abs()) % modulus)]
  if @common[i] == 0 { return fraction.reduce(Ratio { top, bottom: @bottom }) }
  twos = (top | @bottom).trailing_zeros()
  proof table_has_gcd(remainders, top)
  proof shortcut_reduces(top, @bottom, @common[i], @quotients[i], twos)
  fraction.already_reduced((top / @common[i]) >> twos, @quotients[i] >> twos)
}

const lanes = 32

// Floats hold whole numbers exactly up to at least twice these, which leaves room for Euclid's
// products.
const most_in_f64 = 1 << 50
const most_in_f32: F64 = 8_388_608.0

// Floats only guess at each divisor, so nothing rests on how they round. A lane whose guess doesn't
// check out is reduced by itself.
simd fn reduce_lanes(amounts: [Ratio; lanes], edit results: [Fraction; lanes]) {
  claim every k in 0..lanes { results[k].number() == amounts[k].number() }

  var xs = [0; lanes], ys = [0; lanes]
  for k in 0..lanes {
    invariant every j in 0..k { has_divisors_of(amounts[j], xs[j], ys[j]) }

    (xs[k], ys[k]) = small_enough(amounts[k])
  }

  (x_counts, y_counts) = guess_bezout(xs, ys)
  for k in 0..lanes {
    invariant every j in 0..k { results[j].number() == amounts[j].number() }

    guess = i128(xs[k]) * x_counts[k] + i128(ys[k]) * y_counts[k]

    // Whatever the counts are, the guess is a multiple of the greatest common divisor.
    proof divisors.divides_sum(common_part(amounts[k]), xs[k], x_counts[k], ys[k], y_counts[k])
    results[k] = reduce_by(amounts[k], guess) else fraction.reduce(amounts[k])
  }
}

// Takes Euclid's steps until both numbers fit in a float, or else gives two zeros.
inline fn small_enough(amount: Ratio) -> (Int, Int) {
  claim has_divisors_of(amount, result.0, result.1)

  var x = amount.top.abs(), y: Int = amount.bottom
  proof divisors.gcd_divides(amount.top, amount.bottom)
  while max(x, y) > most_in_f64 {
    (x, y) = (min(x, y), max(x, y))
    if x == 0 { return (0, 0) }
    proof divisors.divides_sum(common_part(amount), y, 1, x, -(y / x))
    y %= x
  }

  (x, y)
}

// A multiple of the greatest common divisor is that divisor itself, if it divides both numbers.
inline fn reduce_by(amount: Ratio, multiple: i128) -> Fraction? {
  proved require divides(common_part(amount), multiple)
  claim if result is some(lowest) { lowest.number() == amount.number() }

  divisor = try Int.of(multiple)
  if divisor <= 0 { return none }
  (top, bottom) = (amount.top / divisor, amount.bottom / divisor)
  if top * divisor != amount.top or bottom * divisor != amount.bottom { return none }
  proof divisors.is_gcd(divisor, amount.top, amount.bottom)
  proof divisors.quotients_are_coprime(amount.top, amount.bottom)
  fraction.already_reduced(top, bottom)
}

// Finds how many times to count each lane's x and y, so that they add up to their greatest common
// divisor. It takes Euclid's steps for all the lanes side by side, and vectors can only divide
// floats.
inline fn guess_bezout(xs: [Int; lanes], ys: [Int; lanes]) -> ([Int; lanes], [Int; lanes]) {
  // Each of a and b is its count of x, plus some count of y.
  var a = [0.0; lanes], b = [0.0; lanes]
  var a_count = [1.0; lanes], b_count = [0.0; lanes]
  for k in 0..lanes { (a[k], b[k]) = (F64(xs[k]), F64(ys[k])) }
  loop {
    for k in 0..lanes { take_away(edit a[k], b[k], edit a_count[k], b_count[k]) }
    for k in 0..lanes { take_away(edit b[k], a[k], edit b_count[k], a_count[k]) }
    var is_large = false
    for k in 0..lanes { is_large |= (a[k].abs() > most_in_f32) & (b[k] != 0.0) }
    if not is_large { break }
  }

  // Each of c and d is its count of a, plus some count of b.
  var c = [F32(0); lanes], d = [F32(0); lanes]
  var c_count = [F32(1); lanes], d_count = [F32(0); lanes]
  for k in 0..lanes {
    is_done = (a[k] == 0.0) | (b[k] == 0.0)
    (c[k], d[k]) = (F32(if is_done { 0.0 } else { a[k] }), F32(if is_done { 0.0 } else { b[k] }))
  }

  loop {
    for k in 0..lanes {
      take_away_short(edit c[k], d[k], edit c_count[k], d_count[k])
    }

    for k in 0..lanes {
      take_away_short(edit d[k], c[k], edit d_count[k], c_count[k])
    }

    var goes_on = false
    for k in 0..lanes { goes_on |= c[k] * d[k] != 0.0 }
    if not goes_on { break }
  }

  var x_counts = [0; lanes], y_counts = [0; lanes]
  for k in 0..lanes {
    (first, second) = if c[k] + d[k] == 0.0 { (a[k], b[k]) } else { (F64(c[k]), F64(d[k])) }
    divisor = first + second
    of_a = F64(if second == 0.0 { c_count[k] } else { d_count[k] })
    of_b = nearest_quotient(divisor - of_a * a[k], b[k])
    of_x = of_a * a_count[k] + of_b * b_count[k]
    of_y = nearest_quotient(divisor - of_x * F64(xs[k]), F64(ys[k]))
    sign = if divisor < 0.0 { -1.0 } else { 1.0 }
    (x_counts[k], y_counts[k]) = (whole(sign * of_x), whole(sign * of_y))
  }

  (x_counts, y_counts)
}

// Added to a whole number, this leaves that number in the float's low bits. Not every vector unit
// has an instruction for the conversion.
const whole_bias: F64 = 6_755_399_441_055_744.0

inline fn whole(number: F64) -> Int { Int.wrap((number + whole_bias).bits() -% whole_bias.bits()) }

// That's 0 if b is.
inline fn nearest_quotient(a: F64, b: F64) -> F64 {
  quotient = (a / b).round_half_even()
  if b == 0.0 { 0.0 } else { quotient }
}

// Takes the nearest multiple of b away from a, and does the same to their counts.
inline fn take_away(edit a: F64, b: F64, edit a_count: F64, b_count: F64) {
  times = nearest_quotient(a, b)
  (a, a_count) = (a - times * b, a_count - times * b_count)
}

inline fn take_away_short(edit a: F32, b: F32, edit a_count: F32, b_count: F32) {
  quotient = (a / b).round_half_even()
  times = if b == 0.0 { 0.0 } else { quotient }
  (a, a_count) = (a - times * b, a_count - times * b_count)
}
