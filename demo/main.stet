// Corrects a gauge block's measured lengths to 20 °C, and finds the worst error. Two
// benches measured it, one in metric units and one in inches. It then works out the figures for
// another block's certificate.
import gauge { Builder, Fraction, Machine, Operand, Quantity }
import gauge/units {
  celsius, delta_fahrenheit, fahrenheit, inch, microinch, micrometer, millimeter, nanometer, number,
  ppm_per_fahrenheit, ppm_per_kelvin,
}

// length * (1 - rate * (temperature - 20 °C))
fn length_at_20(edit f: Builder) -> Operand {
  (length, temperature, rate) = (f.input(), f.input(), f.input())
  warming = f.subtract(temperature, f.constant(Quantity.parse("20", celsius)))
  f.multiply(length, f.subtract(f.constant(Quantity.parse("1", number)), f.multiply(rate, warming)))
}

// Each row of the batch is a length and the temperature at which it was measured.
fn worst_error(edit f: Builder) -> Operand {
  (nominal, rate) = (f.input(), f.input())
  worst = f.variable(f.constant(Quantity.parse("0", nanometer)))
  f.for_each_row(2, (edit pass, row) => {
    error = pass.absolute(pass.subtract(pass.call("at 20", [row[0], row[1], rate]), nominal))
    pass.when(error, :greater, worst, (edit then) => then.set(worst, error))
  })

  worst
}

// length / (1 + 11.5 ppm/K * (temperature - 20 °C)). Each of these has a denominator of its own, so
// their sum would overflow if they weren't rounded.
fn rounded_length(edit f: Builder) -> Operand {
  (length, temperature) = (f.input(), f.input())
  warming = f.subtract(temperature, f.constant(Quantity.parse("20", celsius)))
  growth = f.multiply(f.constant(Quantity.parse("11.5", ppm_per_kelvin)), warming)
  corrected = f.divide(length, f.add(f.constant(Quantity.parse("1", number)), growth))
  f.round(corrected, Quantity.parse("0.001", nanometer), :nearest)
}

// This and the next take the number of rows.
fn mean_length(edit f: Builder) -> Operand {
  total = f.variable(f.constant(Quantity.parse("0", nanometer)))
  f.for_each_row(2, (edit pass, row) => {
    pass.set(total, pass.add(total, pass.call("rounded length", row)))
  })

  f.round(f.divide(total, f.input()), Quantity.parse("0.001", nanometer), :nearest)
}

fn standard_deviation(edit f: Builder) -> Operand {
  count = f.input()
  mean = f.call("mean", [count])
  squares = f.variable(f.constant(Quantity.parse("0", nanometer.times(nanometer))))
  f.for_each_row(2, (edit pass, row) => {
    gap = pass.subtract(pass.call("rounded length", row), mean)
    pass.set(squares, pass.add(squares, pass.multiply(gap, gap)))
  })

  variance = f.divide(squares, f.subtract(count, f.constant(Quantity.parse("1", number))))
  f.square_root(variance, Quantity.parse("0.1", nanometer), :nearest)
}

// It's rounded up, so that it's never understated.
fn uncertainty(edit f: Builder) -> Operand {
  (reference, comparator) = (f.input(), f.input())
  (length, rate, thermometer) = (f.input(), f.input(), f.input())
  thermal = f.multiply(f.multiply(length, rate), thermometer)
  f.combine([reference, comparator, thermal], Quantity.parse("1", nanometer), :up)
}

fn print_certificate() {
  var machine = Machine()
  machine.define("rounded length", rounded_length)
  machine.define("mean", mean_length)
  machine.define("standard deviation", standard_deviation)
  machine.define("uncertainty", uncertainty)

  var batch = List<Quantity>()
  batch.extend([Quantity.parse("100.00023", millimeter), Quantity.parse("20.21", celsius)])
  batch.extend([Quantity.parse("100.00031", millimeter), Quantity.parse("20.27", celsius)])
  batch.extend([Quantity.parse("3.937012", inch), Quantity.parse("68.17", fahrenheit)])
  batch.extend([Quantity.parse("99.99987", millimeter), Quantity.parse("19.88", celsius)])
  batch.extend([Quantity.parse("3.937009", inch), Quantity.parse("67.96", fahrenheit)])
  count = Quantity(Fraction(batch.size / 2), number)
  mean = machine.run("mean", [count], nanometer, batch)
  Console.print("mean: {mean.decimal(3)} nm")
  deviation = machine.run("standard deviation", [count], nanometer, batch)
  Console.print("standard deviation: {deviation.decimal(1)} nm")

  budget = [
    Quantity.parse("12", nanometer),
    Quantity.parse("0.5", microinch),
    Quantity.parse("4", inch),
    Quantity.parse("6.4", ppm_per_fahrenheit),
    Quantity.parse("0.04", delta_fahrenheit),
  ]

  combined = machine.run("uncertainty", budget, micrometer)
  Console.print("combined uncertainty: {combined.decimal(3)} µm")
}

fn main() {
  var machine = Machine()
  machine.define("at 20", length_at_20)
  machine.define("worst error", worst_error)
  machine.define("sum", (edit f) => f.add(f.input(), f.input()))

  // The second bench reports in a unit of its own.
  thou = inch.scaled(Fraction(1, 1000))
  steel = Quantity.parse("11.5", ppm_per_kelvin)
  batch = [
    Quantity.parse("25.4006", millimeter),
    Quantity.parse("22", celsius),
    Quantity.parse("999.98", thou),
    Quantity.parse("66.2", fahrenheit),
  ]

  for row in batch.chunks(2) {
    length = machine.run("at 20", [row[0], row[1], steel], micrometer)
    Console.print("length at 20 °C: {length} µm")
  }

  worst = machine.run("worst error", [Quantity.parse("1", inch), steel], nanometer, batch)
  Console.print("worst error: {worst} nm")

  for (a, b) in [(0, 1), (1, 3)] {
    _ = machine.run("sum", [batch[a], batch[b]], celsius) catch fault {
      Console.print("refused {fault}")
    }
  }

  print_certificate()
}
