// Units that a gauge laboratory often needs, by their exact definitions. Define others the same
// way.

pub module

import ./gauge { Base, Fraction, Unit }

pub const number: Unit = Unit.number()
pub const percent: Unit = number.scaled(Fraction(1, 100))
pub const ppm: Unit = number.scaled(Fraction(1, 1_000_000))

pub const meter: Unit = Unit.base(:length)
pub const millimeter: Unit = meter.scaled(Fraction(1, 1000))
pub const micrometer: Unit = millimeter.scaled(Fraction(1, 1000))
pub const nanometer: Unit = micrometer.scaled(Fraction(1, 1000))
pub const inch: Unit = millimeter.scaled(Fraction(254, 10))
pub const microinch: Unit = inch.scaled(Fraction(1, 1_000_000))

// Differences of temperature.
pub const delta_kelvin: Unit = Unit.base(:temperature)
pub const delta_celsius: Unit = delta_kelvin
pub const delta_fahrenheit: Unit = delta_kelvin.scaled(Fraction(5, 9))

// Readings of a thermometer.
pub const kelvin: Unit = delta_kelvin.readings(Fraction(0))
pub const celsius: Unit = delta_celsius.readings(Fraction(27_315, 100))
pub const fahrenheit: Unit = delta_fahrenheit.readings(Fraction(45_967, 100))

// Rates of thermal expansion.
pub const ppm_per_kelvin: Unit = ppm.per(delta_kelvin)
pub const ppm_per_fahrenheit: Unit = ppm.per(delta_fahrenheit)

pub const kilogram: Unit = Unit.base(:mass)
pub const second: Unit = Unit.base(:time)

// A radian is no exact fraction of a turn, so there's no unit for it.
pub const turn: Unit = Unit.base(:angle)
pub const degree: Unit = turn.scaled(Fraction(1, 360))
pub const arcsecond: Unit = degree.scaled(Fraction(1, 3600))

// Each unit's size again, straight from the base units and in lowest terms.
claim is_number(number, 1, 1), is_number(percent, 1, 100), is_number(ppm, 1, 1_000_000)
claim is_step(meter, :length, 1, 1), is_step(millimeter, :length, 1, 1000)
claim is_step(micrometer, :length, 1, 1_000_000), is_step(nanometer, :length, 1, 1_000_000_000)
claim is_step(inch, :length, 127, 5000), is_step(microinch, :length, 127, 5_000_000_000)
claim is_step(kilogram, :mass, 1, 1), is_step(second, :time, 1, 1)
claim is_step(turn, :angle, 1, 1), is_step(degree, :angle, 1, 360)
claim is_step(arcsecond, :angle, 1, 1_296_000)
claim is_step(delta_kelvin, :temperature, 1, 1), is_step(delta_celsius, :temperature, 1, 1)
claim is_step(delta_fahrenheit, :temperature, 5, 9)
claim is_rate(ppm_per_kelvin, 1, 1_000_000), is_rate(ppm_per_fahrenheit, 9, 5_000_000)
claim is_thermometer(kelvin, delta_kelvin, 0, 1), is_thermometer(celsius, delta_kelvin, 5463, 20)
claim is_thermometer(fahrenheit, delta_fahrenheit, 45_967, 100)

spec fn is_number(unit: Unit, top: Int, bottom: Int) -> Bool {
  is_power(unit, :length, 0, top, bottom)
}

spec fn is_step(unit: Unit, base: Base, top: Int, bottom: Int) -> Bool {
  is_power(unit, base, 1, top, bottom)
}

spec fn is_rate(unit: Unit, top: Int, bottom: Int) -> Bool {
  is_power(unit, :temperature, -1, top, bottom)
}

// The unit is top / bottom of one base unit to that power, and isn't for readings.
spec fn is_power(unit: Unit, base: Base, power: Int, top: Int, bottom: Int) -> Bool {
  Base.all.all(other => unit.dimension.exponent(other) == if other == base { power } else { 0 })
    and not unit.dimension.is_reading()
    and unit.scale.numerator == top
    and unit.scale.denominator == bottom
}

// The unit is for readings, whose zero is top / bottom steps above absolute zero.
spec fn is_thermometer(unit: Unit, step: Unit, top: Int, bottom: Int) -> Bool {
  unit.dimension.is_reading()
    and unit.difference() == step
    and unit.offset.numerator == top
    and unit.offset.denominator == bottom
}
