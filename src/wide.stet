// Fractions of any size, for the calculations that mustn't overflow on the way to their answer.
// They're never reduced, since each is used for just a few steps and then rounded.
import ./arithmetic { Number }
import ./direction { Direction }
import ./ratio { Ratio }
import ./whole { Whole }

pub type Wide { top: Whole, bottom: Whole }
  claim @bottom.value() > 0

pub spec fn Wide.number(self) -> Number { Number.of(@top.value(), @bottom.value()) }

pub inline fn Wide.of(number: Ratio) -> Wide {
  claim result.number() == number.number()

  Wide { top: :small(number.top), bottom: :small(number.bottom) }
}

pub inline fn Wide.plus(self, other: Wide) -> Wide {
  claim result.number() == @number().plus(other.number())

  proof arithmetic.sum_of_quotients(
    @top.value(),
    @bottom.value(),
    other.top.value(),
    other.bottom.value(),
  )
  Wide {
    top: @top.times(other.bottom).plus(other.top.times(@bottom)),
    bottom: @bottom.times(other.bottom),
  }
}

pub inline fn Wide.times(self, other: Wide) -> Wide {
  claim result.number() == @number().times(other.number())

  proof arithmetic.product_of_quotients(
    @top.value(),
    @bottom.value(),
    other.top.value(),
    other.bottom.value(),
  )
  Wide { top: @top.times(other.top), bottom: @bottom.times(other.bottom) }
}

pub inline fn Wide.over(self, divisor: Ratio) -> Wide {
  proved require divisor.top > 0
  claim result.number() == @number().over(divisor.number())

  proof arithmetic.inverse_of_quotient(divisor.top, divisor.bottom)
  @times(Wide.of(Ratio { top: divisor.bottom, bottom: divisor.top }))
}

pub inline fn Wide.rounded(self, direction: Direction) -> Whole {
  claim result.value() == direction.rounded(@number())

  @top.divided(@bottom, direction)
}
