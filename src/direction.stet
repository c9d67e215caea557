// Which whole number stands for one that may not be whole.
import ./spec/arithmetic { Number }

// Up is towards plus infinity, and down towards minus infinity. A tie for the nearest goes to the
// even one.
pub type Direction = nearest | up | down

// Whether this direction picks `whole` for top / bottom.
internal spec fn Direction.picks(self, whole: Int, top: Int, bottom: Int) -> Bool {
  excess = whole * bottom - top
  match self {
    :nearest => 2 * excess.abs() < bottom or (2 * excess.abs() == bottom and whole % 2 == 0)
    :up => 0 <= excess < bottom
    :down => -bottom < excess <= 0
  }
}

// The claim says what this is. Only one whole number meets it.
internal spec fn Direction.rounded(self, number: Number) -> Int {
  opaque

  claim @picks(result, number.top, number.bottom)

  below = number.top.floor_div(number.bottom)
  if @picks(below, number.top, number.bottom) { below } else { below + 1 }
}

pub proof fn picks_one(direction: Direction, whole: Int, top: Int, bottom: Int) {
  require bottom > 0
  claim direction.picks(whole, top, bottom) == (whole == direction.rounded(Number.of(top, bottom)))

  arithmetic.lowest_terms(top, bottom)
}

// The same for the square root of top / bottom, by comparing squares.
internal spec fn Direction.picks_root(self, whole: Int, top: Int, bottom: Int) -> Bool {
  whole >= 0 and match self {
    :nearest => {
      (low, high) =
        (side_of_root(2 * whole - 1, 4 * top, bottom), side_of_root(2 * whole + 1, 4 * top, bottom))
      if whole % 2 == 0 { low <= 0 <= high } else { low < 0 < high }
    }
    :up => side_of_root(whole - 1, top, bottom) < 0 <= side_of_root(whole, top, bottom)
    :down => side_of_root(whole, top, bottom) <= 0 < side_of_root(whole + 1, top, bottom)
  }
}

// Is -1, 0 or 1, as n is below, at or above the square root of top / bottom.
spec fn side_of_root(n: Int, top: Int, bottom: Int) -> Int {
  if n < 0 { -1 } else { arithmetic.sign(n * n * bottom - top) }
}

internal spec fn Direction.rounded_root(self, square: Number) -> Int {
  opaque

  claim if square.top >= 0 { @picks_root(result, square.top, square.bottom) }

  below = floor_root(square.top / square.bottom)
  if @picks_root(below, square.top, square.bottom) { below } else { below + 1 }
}

spec fn floor_root(n: Int) -> Int {
  decreases max(n, 0)
  claim result >= 0 and result * result <= max(n, 0) < (result + 1) * (result + 1)

  if n <= 0 { return 0 }
  next = floor_root(n - 1) + 1
  if next * next <= n { next } else { next - 1 }
}

// A root that's `halves` halves, or between that and one more, rounds as `quarters` / 4 does.
pub proof fn quarters_round_alike(
  direction: Direction,
  top: Int,
  bottom: Int,
  halves: Int,
  quarters: Int,
) {
  require bottom > 0, halves >= 0
  require halves * halves * bottom <= 4 * top < (halves + 1) * (halves + 1) * bottom
  require quarters == 2 * halves + Int(halves * halves * bottom != 4 * top)
  claim direction.rounded(Number.of(quarters, 4)) == direction.rounded_root(Number.of(top, bottom))

  square = Number.of(top, bottom)
  whole = direction.rounded_root(square)
  picks_one(direction, whole, quarters, 4)
  side_in_quarters(2 * whole - 2, square, top, bottom, halves, quarters)
  side_in_quarters(2 * whole - 1, square, top, bottom, halves, quarters)
  side_in_quarters(2 * whole, square, top, bottom, halves, quarters)
  side_in_quarters(2 * whole + 1, square, top, bottom, halves, quarters)
  side_in_quarters(2 * whole + 2, square, top, bottom, halves, quarters)
}

proof fn side_in_quarters(
  n: Int,
  square: Number,
  top: Int,
  bottom: Int,
  halves: Int,
  quarters: Int,
) {
  require bottom > 0, halves >= 0, square.top * bottom == top * square.bottom
  require halves * halves * bottom <= 4 * top < (halves + 1) * (halves + 1) * bottom
  require quarters == 2 * halves + Int(halves * halves * bottom != 4 * top)
  claim side_of_root(n, 4 * square.top, square.bottom) == arithmetic.sign(2 * n - quarters)

  prove side_of_root(n, 4 * square.top, square.bottom) == side_of_root(n, 4 * top, bottom)
}

internal table Direction.mode(self) -> Round {
  :nearest => :half_even
  :up      => :ceiling
  :down    => :floor
}

internal inline fn Direction.divide(self, top: i128, bottom: i128) -> i128 {
  require bottom > 0

  claim result == @rounded(Number.of(top, bottom))

  whole = top.div_round(bottom, @mode()) else never
  proof picks_one(self, whole, top, bottom)
  whole
}
