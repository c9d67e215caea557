import ./numerals
import ./problem { Problem }
import ./ratio { Denominator, Numerator, Ratio }
import ./spec/arithmetic { Number }
import ./spec/divisors { gcd }

// An exact number. It's always in lowest terms, so == compares values.
pub type Fraction { pub readonly numerator: Numerator, pub readonly denominator: Denominator }
  claim gcd(@numerator, @denominator) == 1

internal const zero = Fraction { numerator: 0, denominator: 1 }
internal const one = Fraction { numerator: 1, denominator: 1 }

pub Fraction is Equal

pub Fraction is Shown {
  fn text(self) -> Text {
    if @denominator == 1 { "{@numerator}" } else { "{@numerator}/{@denominator}" }
  }
}

pub fn Fraction.new(numerator: Int, denominator: Int = 1) -> Fraction fails Problem {
  claim if denominator == 0 {
    fails :division_by_zero
  } else {
    quotient = Number.of(if denominator < 0 { -numerator } else { numerator }, denominator.abs())
    if quotient.fits() { succeeds and result.number() == quotient } else { fails :overflow }
  }

  if denominator == 0 { fail Problem.division_by_zero }
  reduce(ratio.fit(i128(numerator) * denominator.sign(), i128(denominator).abs()))
}

// Reads "12", "-25.4", "+1.15E-05" or "5/9" exactly.
pub fn Fraction.parse(text: Str) -> Fraction fails Problem {
  spec written = numerals.written(text.bytes)
  claim if succeeds { written succeeds and result.number() == written.number() }
  claim if written succeeds and written.is_readable() { succeeds }

  reduce(numerals.parse(text))
}

// Writes "-0.050" for -1/20 with three places. It never rounds, so it fails if the fraction isn't
// exact at that many.
pub fn Fraction.decimal(self, places: Size) -> Text fails Problem {
  claim succeeds == (@numerator * pow10(places) % @denominator == 0)
  claim if succeeds { numerals.is_decimal(result.bytes, @number(), places) }

  numerals.decimal_text(@ratio(), places)
}

// Returns -1, 0 or 1, as self is less than, equal to or greater than the other.
pub fn Fraction.compare(self, other: Fraction) -> Int {
  claim result == @number().order(other.number())

  @ratio().compare(other.ratio())
}

internal spec fn Fraction.number(self) -> Number {
  claim result.top == @numerator and result.bottom == @denominator and result.fits()

  proof arithmetic.lowest_terms(@numerator, @denominator)

  @ratio().number()
}

internal spec fn Fraction.of(number: Number) -> Fraction {
  require number.fits()
  claim result.number() == number

  Fraction { numerator: number.top, denominator: number.bottom }
}

internal fn Fraction.ratio(self) -> Ratio { Ratio { top: @numerator, bottom: @denominator } }

internal fn Fraction.inverse(self) -> Fraction {
  require @numerator > 0

  claim result.number() == @number().inverse()

  Fraction { numerator: @denominator, denominator: @numerator }
}

internal fn reduce(number: Ratio) -> Fraction {
  claim result.number() == number.number()

  lowest = number.reduced()
  Fraction { numerator: lowest.top, denominator: lowest.bottom }
}

internal inline fn already_reduced(numerator: Numerator, denominator: Denominator) -> Fraction {
  proved require gcd(numerator, denominator) == 1

  Fraction { numerator, denominator }
}
