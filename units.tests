test "the scales are those of the definitions" {
  expect inch.scale == Fraction.parse("0.0254") and microinch.scale == Fraction.parse("25.4e-9")
  expect nanometer.scale == Fraction.parse("1e-9") and percent.scale == Fraction.parse("0.01")
  expect ppm_per_fahrenheit.scale == Fraction.parse("1.8e-6")
  expect arcsecond.scale == Fraction(1, 1_296_000)
}

test "units that are defined in different ways are equal if they mean the same" {
  expect micrometer.per(meter).per(delta_celsius) == ppm_per_kelvin
  expect inch.times(second).per(second) == inch
  expect fahrenheit.difference() == delta_fahrenheit
  expect kelvin != delta_kelvin
}

test "a unit that would make no sense, or can't be held, is refused" {
  expect meter.scaled(Fraction(each(0, -1))) fails :scale_not_positive
  expect celsius.scaled(Fraction(2)) fails :reading_scaled
  expect ppm.per(celsius) fails :reading_scaled
  expect nanometer.times(nanometer).times(nanometer) fails :overflow
}
