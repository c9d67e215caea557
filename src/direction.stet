// Which whole number stands for one that may not be whole.
import ./arithmetic { Number }

// Up is towards plus infinity, and down towards minus infinity. A tie for the nearest goes to the
// even one.
pub type Direction = nearest | up | down

// Whether this direction picks `whole` for top / bottom.
internal spec fn Direction.picks(self, whole: Int, top: Int, bottom: Int) -> Bool {
  excess = whole * bottom - top
  match self {
    :nearest => 2 * excess.abs() < bottom or (2 * excess.abs() == bottom and whole % 2 == 0)
    :up => 0 <= excess < bottom
    :down => -bottom < excess <= 0
  }
}

// The claim says what this is. Only one whole number meets it.
internal spec fn Direction.rounded(self, number: Number) -> Int {
  opaque

  claim @picks(result, number.top, number.bottom)

  below = number.top.floor_div(number.bottom)
  if @picks(below, number.top, number.bottom) { below } else { below + 1 }
}

pub proof fn picks_one(direction: Direction, whole: Int, top: Int, bottom: Int) {
  require bottom > 0
  claim direction.picks(whole, top, bottom) == (whole == direction.rounded(Number.of(top, bottom)))

  arithmetic.lowest_terms(top, bottom)
}

internal table Direction.mode(self) -> Round {
  :nearest => :half_even
  :up      => :ceiling
  :down    => :floor
}

internal inline fn Direction.divide(self, top: i128, bottom: i128) -> i128 {
  require bottom > 0

  claim result == @rounded(Number.of(top, bottom))

  whole = top.div_round(bottom, @mode()) else never
  proof picks_one(self, whole, top, bottom)
  whole
}
