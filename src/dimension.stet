// What a quantity measures, packed into one word.
//
// Bits 0 to 55 are eight exponents of seven bits each, in two's complement. Bit 56 marks a reading:
// a point on a scale whose zero is a convention, such as 20 °C, and not a difference, such as 20 K.
import ./problem { Problem }

pub type Base = length | mass | time | current | temperature | amount | luminosity | angle
pub type Exponent = Int where -64 <= it <= 63

const lane_width = 7
const reading_bit: u64 = 1 << 56
const exponent_bits: u64 = reading_bit - 1
const sign_bits: u64 = exponent_bits / 0x7f * 0x40
const low_bits: u64 = exponent_bits ^ sign_bits

type Word = u64 where it < 2 * reading_bit

pub type Dimension { word: Word }

pub Dimension is Equal

pub Dimension is Shown {
  fn text(self) -> Text {
    factors = Base.all.filter(base => @exponent(base) != 0).map(base => @factor_text(base))
    name: Text = if factors.is_empty() { "number" } else { factors.join(" ") }
    if @is_reading() { "{name} reading" } else { name }
  }
}

fn Dimension.factor_text(self, base: Base) -> Text {
  if @exponent(base) == 1 { base.name } else { "{base.name}^{@exponent(base)}" }
}

internal fn Dimension.number() -> Dimension { Dimension { word: 0 } }

internal fn Dimension.of(base: Base) -> Dimension {
  Dimension { word: u64(1) << (lane_width * Int(base)) }
}

pub fn Dimension.exponent(self, base: Base) -> Exponent {
  lane = Int((@word >> (lane_width * Int(base))) & 0x7f)
  if lane < 64 { lane } else { lane - 128 }
}

internal fn Dimension.bits(self) -> u64 { @word }

pub fn Dimension.is_reading(self) -> Bool { (@word & reading_bit) != 0 }

pub spec fn Dimension.has_exponents_of(self, other: Dimension) -> Bool {
  Base.all.all(base => @exponent(base) == other.exponent(base))
}

pub spec fn Dimension.is_same_kind(self, other: Dimension) -> Bool {
  @has_exponents_of(other) and @is_reading() == other.is_reading()
}

internal fn Dimension.as_reading(self) -> Dimension { Dimension { word: @word | reading_bit } }
internal fn Dimension.as_difference(self) -> Dimension { Dimension { word: @word & exponent_bits } }

// The dimension of a sum. One comparison finds both a different exponent and two readings.
internal inline fn Dimension.plus(self, other: Dimension) -> Dimension {
  claim succeeds == (@has_exponents_of(other) and not (@is_reading() and other.is_reading()))
  claim if succeeds {
    result.has_exponents_of(self) and result.is_reading() == (@is_reading() or other.is_reading())
  }

  if (((@word ^ other.word) & exponent_bits) | (@word & other.word & reading_bit)) != 0 {
    fail @mismatch(other, :two_readings_added)
  }

  Dimension { word: @word | other.word }
}

// The dimension of a difference. A reading can only be subtracted from a reading.
internal inline fn Dimension.minus(self, other: Dimension) -> Dimension {
  claim succeeds == (@has_exponents_of(other) and (@is_reading() or not other.is_reading()))
  claim if succeeds {
    result.has_exponents_of(self)
      and result.is_reading() == (@is_reading() and not other.is_reading())
  }

  if (((@word ^ other.word) & exponent_bits) | (~@word & other.word & reading_bit)) != 0 {
    fail @mismatch(other, :reading_mixed_with_difference)
  }

  Dimension { word: @word ^ (other.word & reading_bit) }
}

// Fails unless the two can be compared, or converted into each other.
internal inline fn Dimension.check_same(self, other: Dimension) {
  claim succeeds == @is_same_kind(other)

  if @word != other.word { fail @mismatch(other, :reading_mixed_with_difference) }
}

fn Dimension.mismatch(self, other: Dimension, otherwise: Problem) -> Problem {
  if @as_difference() == other.as_difference() { return otherwise }
  :different_dimensions(self, other)
}

// Adds all the exponents at once. The sign bits are added apart, so that no carry leaves its lane.
internal inline fn Dimension.times(self, other: Dimension) -> Dimension {
  claim succeeds
    == (not @is_reading()
      and not other.is_reading()
      and Base.all.all(base => -64 <= @exponent(base) + other.exponent(base) <= 63))
  claim if succeeds {
    not result.is_reading()
      and Base.all.all(base => result.exponent(base) == @exponent(base) + other.exponent(base))
  }

  (a, b) = (@word, other.word)
  if ((a | b) & reading_bit) != 0 { fail Problem.reading_scaled }
  sum = ((a & low_bits) + (b & low_bits)) ^ ((a ^ b) & sign_bits)
  if (~(a ^ b) & (a ^ sum) & sign_bits) != 0 { fail Problem.exponent_overflow }
  Dimension { word: sum }
}

// Subtracts all the exponents at once. Each lane is given a sign bit to borrow from.
internal inline fn Dimension.over(self, other: Dimension) -> Dimension {
  claim succeeds
    == (not @is_reading()
      and not other.is_reading()
      and Base.all.all(base => -64 <= @exponent(base) - other.exponent(base) <= 63))
  claim if succeeds {
    not result.is_reading()
      and Base.all.all(base => result.exponent(base) == @exponent(base) - other.exponent(base))
  }

  (a, b) = (@word, other.word)
  if ((a | b) & reading_bit) != 0 { fail Problem.reading_scaled }
  difference = ((a | sign_bits) - (b & low_bits)) ^ (~(a ^ b) & sign_bits)
  if ((a ^ b) & (a ^ difference) & sign_bits) != 0 { fail Problem.exponent_overflow }
  Dimension { word: difference }
}

// Fails unless this is the root's dimension times itself.
internal fn Dimension.check_square_of(self, root: Dimension) {
  claim if @is_reading() or root.is_reading() {
    fails :reading_scaled
  } else if Base.all.all(base => @exponent(base) == 2 * root.exponent(base)) {
    succeeds
  } else {
    fails :different_dimensions(_, _)
  }

  if @is_reading() or root.is_reading() { fail Problem.reading_scaled }

  // No value has a dimension that's out of range, so that's a mismatch and not an overflow.
  square = root.times(root) catch _ { fail Problem.different_dimensions(self, root) }
  @check_same(square)
}

internal proof fn takes_its_difference(total: Dimension, term: Dimension) {
  require term.is_same_kind(total.as_difference())
  claim total.plus(term) returns sum and sum == total
  claim total.minus(term) returns rest and rest == total
  claim not term.is_reading()

  prove term.word == total.word & exponent_bits by bits
}
