// Units that a gauge laboratory often needs, by their exact definitions. Define others the same
// way.

pub module

import ./gauge { Fraction, Unit }

pub const number: Unit = Unit.number()
pub const percent: Unit = number.scaled(Fraction(1, 100))
pub const ppm: Unit = number.scaled(Fraction(1, 1_000_000))

pub const meter: Unit = Unit.base(:length)
pub const millimeter: Unit = meter.scaled(Fraction(1, 1000))
pub const micrometer: Unit = millimeter.scaled(Fraction(1, 1000))
pub const nanometer: Unit = micrometer.scaled(Fraction(1, 1000))
pub const inch: Unit = millimeter.scaled(Fraction(254, 10))
pub const microinch: Unit = inch.scaled(Fraction(1, 1_000_000))

// Differences of temperature.
pub const delta_kelvin: Unit = Unit.base(:temperature)
pub const delta_celsius: Unit = delta_kelvin
pub const delta_fahrenheit: Unit = delta_kelvin.scaled(Fraction(5, 9))

// Readings of a thermometer.
pub const kelvin: Unit = delta_kelvin.readings(Fraction(0))
pub const celsius: Unit = delta_celsius.readings(Fraction(27_315, 100))
pub const fahrenheit: Unit = delta_fahrenheit.readings(Fraction(45_967, 100))

// Rates of thermal expansion.
pub const ppm_per_kelvin: Unit = ppm.per(delta_kelvin)
pub const ppm_per_fahrenheit: Unit = ppm.per(delta_fahrenheit)

pub const kilogram: Unit = Unit.base(:mass)
pub const second: Unit = Unit.base(:time)

// A radian is no exact fraction of a turn, so there's no unit for it.
pub const turn: Unit = Unit.base(:angle)
pub const degree: Unit = turn.scaled(Fraction(1, 360))
pub const arcsecond: Unit = degree.scaled(Fraction(1, 3600))
