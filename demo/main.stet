// Corrects a gauge block's measured lengths to 20 °C, and finds the worst error. Two
// benches measured it, one in metric units and one in inches.
import gauge { Builder, Fraction, Machine, Operand, Quantity }
import gauge/units {
  celsius, fahrenheit, inch, micrometer, millimeter, nanometer, number, ppm_per_kelvin,
}

// length * (1 - rate * (temperature - 20 °C))
fn length_at_20(edit f: Builder) -> Operand {
  (length, temperature, rate) = (f.input(), f.input(), f.input())
  warming = f.subtract(temperature, f.constant(Quantity.parse("20", celsius)))
  f.multiply(length, f.subtract(f.constant(Quantity.parse("1", number)), f.multiply(rate, warming)))
}

// Each row of the batch is a length and the temperature at which it was measured.
fn worst_error(edit f: Builder) -> Operand {
  (nominal, rate) = (f.input(), f.input())
  worst = f.variable(f.constant(Quantity.parse("0", nanometer)))
  f.for_each_row(2, (edit pass, row) => {
    error = pass.absolute(pass.subtract(pass.call("at 20", [row[0], row[1], rate]), nominal))
    pass.when(error, :greater, worst, (edit then) => then.set(worst, error))
  })

  worst
}

fn main() {
  var machine = Machine()
  machine.define("at 20", length_at_20)
  machine.define("worst error", worst_error)
  machine.define("sum", (edit f) => f.add(f.input(), f.input()))

  // The second bench reports in a unit of its own.
  thou = inch.scaled(Fraction(1, 1000))
  steel = Quantity.parse("11.5", ppm_per_kelvin)
  batch = [
    Quantity.parse("25.4006", millimeter),
    Quantity.parse("22", celsius),
    Quantity.parse("999.98", thou),
    Quantity.parse("66.2", fahrenheit),
  ]

  for row in batch.chunks(2) {
    length = machine.run("at 20", [row[0], row[1], steel], micrometer)
    Console.print("length at 20 °C: {length} µm")
  }

  worst = machine.run("worst error", [Quantity.parse("1", inch), steel], nanometer, batch)
  Console.print("worst error: {worst} nm")

  for (a, b) in [(0, 1), (1, 3)] {
    _ = machine.run("sum", [batch[a], batch[b]], celsius) catch fault {
      Console.print("refused {fault}")
    }
  }
}
