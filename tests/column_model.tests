// Checks a column's total and mean against a slow model, on amounts and units of every size.
// The model adds up in base units, in fractions of any size.
import gauge { Fault, Fraction, PackedBatch, Problem, Quantity, Unit }
import random { Rng }
import gauge/units { celsius, delta_fahrenheit, delta_kelvin, fahrenheit, kelvin, kilogram }
import ./big_fraction { BigFraction }
import ./helpers { size_of, to_big }

type Outcome = amount(BigFraction) | refused(Problem, Size?)

fn amount_of(size: BigFraction, unit: Unit) -> BigFraction {
  size.over(to_big(unit.scale)).minus(to_big(unit.offset))
}

fn expected(values: [Quantity], unit: Unit, is_mean: Bool) -> Outcome {
  for row, value in values {
    _ = value.to(unit) catch problem { return :refused(problem, row) }
  }

  if values.is_empty() {
    return if is_mean { :refused(:division_by_zero, none) } else { :amount(big_fraction.of(0)) }
  }

  if unit.dimension.is_reading() and values.size > 1 and not is_mean {
    return :refused(:two_readings_added, none)
  }

  var sum = big_fraction.of(0), on_the_way = big_fraction.of(0)
  for value in values {
    sum = sum.plus(size_of(value))
    on_the_way = on_the_way.plus(amount_of(size_of(value), unit))
    if not on_the_way.fits() { return :refused(:overflow, none) }
  }

  answer = amount_of(if is_mean { sum.over(big_fraction.of(values.size)) } else { sum }, unit)
  if answer.fits() { :amount(answer) } else { :refused(:overflow, none) }
}

fn outcome(calculate: fn() -> Fraction fails Fault) -> Outcome {
  :amount(to_big(calculate() catch fault { return :refused(fault.problem, fault.row) }))
}

// `bits` is the most that a numerator or a denominator has.
data Source { rng: Rng, bits: Int, is_reading: Bool }

fn Source.term(edit self) -> Int { 1 + @rng.below(Int.max_value() >> (62 - @rng.below(@bits))) }

fn Source.unit(edit self) -> Unit {
  own = delta_kelvin.scaled(Fraction(@term(), @term()))
  readings = [celsius, fahrenheit, kelvin, own.readings(Fraction(@term()))]
  differences = [delta_kelvin, delta_kelvin, delta_fahrenheit, own]
  (if @is_reading { readings } else { differences })[@rng.below(4)]
}

// Now and then it's of the wrong kind.
fn Source.quantity(edit self) -> Quantity {
  unit = if @rng.below(30) == 0 { [kilogram, kelvin, delta_kelvin][@rng.below(3)] } else { @unit() }
  Quantity(Fraction(@term() * (@rng.below(3) - 1), @term()), unit)
}

fn compare_columns(seed: Int) -> [Outcome; 2] {
  var source = Source {
    rng: random.new(seed),
    bits: [3, 10, 30, 63][seed % 4],
    is_reading: seed % 3 == 0,
  }

  width = 1 + source.rng.below(3)
  (column, unit) = (source.rng.below(width), source.unit())
  batch = List.filled_by(width * source.rng.below(9), _ => source.quantity())
  (packed, values) = (PackedBatch.of(batch), batch.chunks(width).map(row => row[column]))

  (total, mean) = (expected(values, unit, is_mean: false), expected(values, unit, is_mean: true))
  expect outcome(() => gauge.column_total(batch, width, column, unit)) == total
  expect outcome(() => gauge.packed_column_total(packed, width, column, unit)) == total
  expect outcome(() => gauge.column_mean(batch, width, column, unit)) == mean
  expect outcome(() => gauge.packed_column_mean(packed, width, column, unit)) == mean
  [total, mean]
}

test "a column's total and mean are the model's, as a list and packed" (seed: u32) {
  _ = compare_columns(seed)
}

test "many random columns have an answer, and each kind of fault comes up" {
  var found = List<Outcome>()
  for seed in 0..300 { found.extend(compare_columns(seed)) }
  expect found.count(one => one is :amount(_)) > 200
  expect found.any(one => one is :refused(:overflow, none))
  expect found.any(one => one is :refused(:overflow, some(_)))
  expect found.any(one => one is :refused(:different_dimensions(_, _), some(_)))
  expect found.any(one => one is :refused(:reading_mixed_with_difference, some(_)))
  expect found.any(one => one is :refused(:two_readings_added, _))
  expect found.any(one => one is :refused(:division_by_zero, _))
}
