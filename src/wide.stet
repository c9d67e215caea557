// Fractions of any size, for the calculations that mustn't overflow on the way to their answer.
// They're never reduced, since each is used for just a few steps and then rounded.
import ./direction { Direction, picks_one, quarters_round_alike }
import ./ratio { Ratio }
import ./spec/arithmetic { Number }
import ./whole { Whole }

pub type Wide { top: Whole, bottom: Whole }
  claim @bottom.value() > 0

pub spec fn Wide.number(self) -> Number { Number.of(@top.value(), @bottom.value()) }

pub inline fn Wide.of(number: Ratio) -> Wide {
  claim result.number() == number.number()

  Wide { top: :small(number.top), bottom: :small(number.bottom) }
}

pub inline fn Wide.plus(self, other: Wide) -> Wide {
  claim result.number() == @number().plus(other.number())

  proof arithmetic.sum_of_quotients(
    @top.value(),
    @bottom.value(),
    other.top.value(),
    other.bottom.value(),
  )
  Wide {
    top: @top.times(other.bottom).plus(other.top.times(@bottom)),
    bottom: @bottom.times(other.bottom),
  }
}

// Like `plus`, for a running total. That soon has a denominator that those of its terms divide, and
// keeping it stops it from growing with each term.
pub fn Wide.with_term(take self, term: Wide) -> Wide {
  claim result.number() == @number().plus(term.number())

  multiple = @bottom.divided(term.bottom, :down)
  if not multiple.times(term.bottom).equals(@bottom) { return @plus(term) }
  top = @top.plus(term.top.times(multiple))
  spec (a, b, c, d) = (@top.value(), @bottom.value(), term.top.value(), term.bottom.value())
  proof arithmetic.sum_of_quotients(a, b, c, d)
  proof arithmetic.equal_quotients(top.value(), b, a * d + c * b, b * d)
  Wide { top, bottom: @bottom }
}

pub inline fn Wide.times(self, other: Wide) -> Wide {
  claim result.number() == @number().times(other.number())

  proof arithmetic.product_of_quotients(
    @top.value(),
    @bottom.value(),
    other.top.value(),
    other.bottom.value(),
  )
  Wide { top: @top.times(other.top), bottom: @bottom.times(other.bottom) }
}

pub inline fn Wide.squared(self) -> Wide {
  claim result.number() == @number().squared()

  @times(self)
}

pub inline fn Wide.over(self, divisor: Wide) -> Wide {
  proved require divisor.number().top > 0
  claim result.number() == @number().over(divisor.number())

  proof arithmetic.inverse_of_quotient(divisor.top.value(), divisor.bottom.value())
  @times(Wide { top: divisor.bottom, bottom: divisor.top })
}

pub inline fn Wide.rounded(self, direction: Direction) -> Whole {
  claim result.value() == direction.rounded(@number())

  @top.divided(@bottom, direction)
}

pub fn Wide.rounded_root(self, direction: Direction) -> Whole {
  proved require @number().top >= 0
  claim result.value() == direction.rounded_root(@number())

  // A direction only asks which two halves the root is between, or whether it's at one. So a root
  // that's between two rounds as their midpoint does.
  proof arithmetic.lowest_terms(@top.value(), @bottom.value())
  quadruple = @top.times(:small(4))
  floor = quadruple.divided(@bottom, :down)
  proof picks_one(:down, floor.value(), quadruple.value(), @bottom.value())
  halves = floor.root()
  is_between = not halves.times(halves).times(@bottom).equals(quadruple)
  quarters = halves.times(:small(2)).plus(:small(Int(is_between)))
  proof quarters_round_alike(
    direction,
    @top.value(),
    @bottom.value(),
    halves.value(),
    quarters.value(),
  )
  quarters.divided(:small(4), direction)
}
