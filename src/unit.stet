import ./dimension { Base, Dimension }
import ./fraction { Fraction }
import ./problem { Problem }

// An amount of this unit is (amount + offset) * scale of the base units: meters, kilograms,
// seconds, amperes, kelvins, moles, candelas and turns. Only a unit for readings has an offset.
pub type Unit {
  pub readonly dimension: Dimension,
  pub readonly scale: Fraction,
  pub readonly offset: Fraction,
} where scale.numerator > 0, dimension.is_reading() or offset == fraction.zero

pub Unit is Equal

spec fn Unit.exponent(self, base: Base) -> Int { @dimension.exponent(base) }
spec fn Unit.is_reading(self) -> Bool { @dimension.is_reading() }

// The unit of a plain number, such as a count or a ratio.
pub fn Unit.number() -> Unit {
  claim result.scale == fraction.one and not result.is_reading()
  claim Base.all.all(base => result.exponent(base) == 0)

  coherent(Dimension.number())
}

pub fn Unit.base(base: Base) -> Unit {
  claim result.scale == fraction.one and not result.is_reading()
  claim Base.all.all(other => result.exponent(other) == Int(other == base))

  coherent(Dimension.of(base))
}

fn coherent(dimension: Dimension) -> Unit { difference_unit(dimension, fraction.one) }

internal inline fn difference_unit(dimension: Dimension, scale: Fraction) -> Unit {
  Unit { dimension, scale, offset: fraction.zero }
}

// A unit that's `size` times as large as this one. An inch is a millimeter scaled by 25.4.
pub fn Unit.scaled(self, size: Fraction) -> Unit fails Problem {
  spec scale = @scale.number().times(size.number())
  claim succeeds == (size.numerator > 0 and not @is_reading() and scale.fits())
  claim if succeeds {
    result.scale.number() == scale and result.dimension.is_same_kind(@dimension)
  }

  if size.numerator <= 0 { fail :scale_not_positive }
  @times(difference_unit(Dimension.number(), size))
}

pub fn Unit.times(self, other: Unit) -> Unit fails Problem {
  spec scale = @scale.number().times(other.scale.number())
  claim succeeds == (@dimension.times(other.dimension) succeeds and scale.fits())
  claim if succeeds {
    result.scale.number() == scale and result.dimension == @dimension.times(other.dimension)
  }

  dimension = @dimension.times(other.dimension)
  difference_unit(dimension, fraction.reduce(@scale.ratio().times(other.scale.ratio())))
}

pub fn Unit.per(self, other: Unit) -> Unit fails Problem {
  spec scale = @scale.number().over(other.scale.number())
  claim succeeds == (@dimension.over(other.dimension) succeeds and scale.fits())
  claim if succeeds {
    result.scale.number() == scale and result.dimension == @dimension.over(other.dimension)
  }

  dimension = @dimension.over(other.dimension)
  difference_unit(dimension, fraction.reduce(@scale.ratio().over(other.scale.ratio())))
}

// A unit for readings, with steps of this unit's size, whose zero is `offset` steps above the true
// zero. For Celsius that's 273.15. Any offset that this unit has is replaced.
pub fn Unit.readings(self, offset: Fraction) -> Unit {
  claim result.is_reading() and result.dimension.has_exponents_of(@dimension)
  claim result.scale == @scale and result.offset == offset

  Unit { dimension: @dimension.as_reading(), scale: @scale, offset }
}

// The unit of the difference between two amounts of this one.
pub fn Unit.difference(self) -> Unit {
  claim not result.is_reading() and result.dimension.has_exponents_of(@dimension)
  claim result.scale == @scale

  difference_unit(@dimension.as_difference(), @scale)
}
