import ./fraction { Fraction }
import ./ratio { Ratio }
import ./spec/model
import ./unit { Unit }

// The conversion factor that was last needed, and the two scales that it's between.
pub type Memo {
  from: Fraction = fraction.one,
  to: Fraction = fraction.one,
  factor: Fraction = fraction.one,
  pub readonly misses: Int = 0,
}
  claim @factor.number() == @from.number().over(@to.number())

pub fn Memo.new() -> Memo { Memo {} }

// A copy for another thread, which counts its own misses.
pub fn Memo.borrowed(self) -> Memo { Memo { ..self, misses: 0 } }

// Returns from / to.
pub inline fn Memo.quotient(edit self, from: Fraction, to: Fraction) -> Fraction {
  proved require to.numerator > 0

  spec factor = from.number().over(to.number())
  claim if factor.fits() { succeeds and result.number() == factor } else { fails :overflow }

  if from != @from or to != @to { @refill(from, to) }
  @factor
}

fn Memo.refill(edit self, from: Fraction, to: Fraction) {
  // This may overflow, so it comes before any field is changed.
  factor = fraction.reduce(from.ratio().over(to.ratio()))
  self = Memo { from, to, factor, misses: @misses + 1 }
}

// Converts a difference from one scale to another.
pub inline fn Memo.rescale(edit self, amount: Ratio, from: Fraction, to: Fraction) -> Ratio {
  proved require to.numerator > 0

  spec expected = model.rescaled(amount.number(), from, to)
  claim if expected succeeds { succeeds and result.number() == expected } else { fails :overflow }

  if from == to { return amount }
  factor = @quotient(from, to)
  amount.scaled(factor.ratio())
}

// Converts an amount between two units of one dimension. Offsets only apply if it's a reading.
// The way back passes through the same numbers in the opposite order, so it can't overflow unless
// the way there did.
pub inline fn Memo.convert(edit self, amount: Ratio, from: Unit, to: Unit) -> Ratio {
  spec expected = model.converted(amount.number(), from, to)
  claim if expected succeeds { succeeds and result.number() == expected } else { fails :overflow }

  if not from.dimension.is_reading() { return @rescale(amount, from.scale, to.scale) }
  if from.scale == to.scale and from.offset == to.offset { return amount }
  absolute = amount.plus(from.offset.ratio())
  rescaled = @rescale(absolute, from.scale, to.scale)
  rescaled.minus(to.offset.ratio())
}
