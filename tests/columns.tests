// A column's total and mean, with each case tried both as a list and packed.
import gauge { Fault, Fraction, PackedBatch, Problem, Quantity, Unit }
import gauge/units {
  arcsecond, celsius, degree, delta_celsius, delta_fahrenheit, fahrenheit, inch, kelvin, kilogram,
  meter, microinch, millimeter, nanometer,
}
import ./helpers { five_rows, q }

type Form = listed | packed

fn Form.total(self, batch: [Quantity], width: Size, column: Int, unit: Unit) -> Fraction {
  match self {
    :listed => gauge.column_total(batch, width, column, unit)
    :packed => gauge.packed_column_total(PackedBatch.of(batch), width, column, unit)
  }
}

fn Form.mean(self, batch: [Quantity], width: Size, column: Int, unit: Unit) -> Fraction {
  match self {
    :listed => gauge.column_mean(batch, width, column, unit)
    :packed => gauge.packed_column_mean(PackedBatch.of(batch), width, column, unit)
  }
}

const largest = "9223372036854775807"

test "a column of lengths, beside their temperatures" {
  form = each(Form.all)
  expect form.total(five_rows(), 2, 0, millimeter) == Fraction.parse("500.0005434")
  expect form.mean(five_rows(), 2, 0, millimeter) == Fraction.parse("100.00010868")
}

test "a column's answer is in the unit asked for" {
  form = each(Form.all)
  batch = [q("1", inch), q("1", millimeter), q("1", millimeter)]
  expect form.total(batch, 1, 0, millimeter) == Fraction(137, 5)
  expect form.total(batch, 1, 0, inch) == Fraction(137, 127)
  expect form.mean(batch, 1, 0, millimeter) == Fraction(137, 15)
  expect form.mean(batch, 1, 0, inch) == Fraction(137, 381)
}

test "each column has its own dimension, and its values may differ in sign" {
  form = each(Form.all)
  batch = [q("2", kilogram), q("45", arcsecond), q("3", kilogram), q("-1/120", degree)]
  expect form.total(batch, 2, 0, kilogram) == Fraction(5)
  expect form.mean(batch, 2, 0, kilogram) == Fraction(5, 2)
  expect form.total(batch, 2, 1, arcsecond) == Fraction(15)
  expect form.mean(batch, 2, 1, arcsecond) == Fraction(15, 2)
}

test "a column of no rows, or of one" {
  form = each(Form.all)
  expect form.total([], each(1, 3), 0, millimeter) == Fraction(0)
  expect form.mean([], 1, 0, millimeter) fails Fault { problem: :division_by_zero, row: none, .. }
  expect form.total([q("3", microinch)], 1, 0, nanometer) == Fraction(381, 5)
  expect form.mean([q("3", microinch)], 1, 0, nanometer) == Fraction(381, 5)
}

test "a column that isn't there is refused, and then half a row, before any row's fault" {
  form = each(Form.all)
  batch = List.filled(5, q("1", each(millimeter, kilogram)))
  expect form.total(batch, 2, 0, millimeter) fails Fault {
    problem: :ragged_batch(2),
    row: none,
    ..,
  }

  expect form.mean(batch, 2, 0, millimeter) fails Fault { problem: :ragged_batch(2), .. }

  (width, column) = each((2, 2), (0, 0), (2, -1), (2, Int.max_value()))
  expect form.total(batch[..each(0, 4, 5)], width, column, millimeter) fails Fault {
    problem: :no_such_column,
    row: none,
    ..,
  }

  expect form.mean(batch[..each(0, 4, 5)], width, column, millimeter) fails Fault {
    problem: :no_such_column,
    ..,
  }
}

test "a column's fault names the first row that can't be converted" {
  form = each(Form.all)
  batch = List.filled_by(1000, row => q("1", if row is 700 | 900 { kilogram } else { millimeter }))
  problem = Problem.different_dimensions(kilogram.dimension, millimeter.dimension)
  expect form.total(batch, 1, 0, millimeter) fails Fault { problem: found, row: 700, .. }
    and found == problem
  expect form.mean(batch, 1, 0, millimeter) fails Fault { problem: also_found, row: 700, .. }
    and also_found == problem
  expect form.total(batch, 4, 0, millimeter) fails Fault { row: 175, .. }
  expect form.total(batch, 4, 1, millimeter) == Fraction(250)
  expect form.total([q("1", meter), q(largest, meter)], 1, 0, millimeter) fails Fault {
    problem: :overflow,
    row: 1,
    ..,
  }
}

test "a total that doesn't fit overflows, unless a later row can't be converted" {
  form = each(Form.all)
  batch = [q(largest, meter), q(largest, meter), q("1", kilogram)]
  expect form.total(batch[..2], 1, 0, meter) fails Fault { problem: :overflow, row: none, .. }
  expect form.total(batch, 1, 0, meter) fails Fault {
    problem: :different_dimensions(_, _),
    row: 2,
    ..,
  }
}

test "two readings have no total, but differences do" {
  form = each(Form.all)
  expect form.total(five_rows(), 2, 1, each(celsius, kelvin)) fails Fault {
    problem: :two_readings_added,
    row: none,
    ..,
  }

  expect form.total(List.filled(2, q(largest, kelvin)), 1, 0, kelvin) fails Fault {
    problem: :two_readings_added,
    ..,
  }

  expect form.total([q("68", fahrenheit)], 1, 0, celsius) == Fraction(20)
  expect form.total([], 1, 0, celsius) == Fraction(0)
  expect form.total([q("9", delta_fahrenheit), q("1", delta_celsius)], 1, 0, delta_celsius)
    == Fraction(6)
}

test "the mean of readings is the same temperature on any scale" {
  form = each(Form.all)
  batch = [q("20", celsius), q("69.8", fahrenheit), q("293.25", kelvin)]
  expect form.mean(batch, 1, 0, celsius) == Fraction(611, 30)
  for scale in [fahrenheit, kelvin] {
    expect Quantity(form.mean(batch, 1, 0, scale), scale).to(celsius).amount() == Fraction(611, 30)
  }
}

test "a mean that doesn't fit overflows, and isn't rounded" {
  batch = [q("1/{largest}", meter), q("0", meter)]
  expect each(Form.all).mean(batch, 1, 0, meter) fails Fault { problem: :overflow, row: none, .. }
}

test "a reading and a difference aren't converted into each other for a column" {
  form = each(Form.all)
  batch = [q("20", celsius), q("21", celsius), q("1", delta_celsius)]
  expect form.total(batch, 1, 0, delta_celsius) fails Fault {
    problem: :reading_mixed_with_difference,
    row: 0,
    ..,
  }

  expect form.total(batch, 1, 0, celsius) fails Fault {
    problem: :reading_mixed_with_difference,
    row: 2,
    ..,
  }
}

test "a column's fault says which call it was" {
  form = each(Form.all)
  total = "{form.total([], 0, 0, meter)}" catch fault { "{fault}" }
  expect total == `in "column total": a row of that width has no such column`
  mean = "{form.mean([q("1", kilogram)], 1, 0, meter)}" catch fault { "{fault}" }
  expect mean == `in "column mean", row 0: the dimensions differ: mass and length`
}
