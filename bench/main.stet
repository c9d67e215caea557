// Times a long batch: a million lengths, or as many as the argument says, corrected to 20 °C.
import gauge { Fraction, Machine, Quantity }
import gauge/units {
  celsius, fahrenheit, inch, micrometer, millimeter, number, ppm_per_fahrenheit, ppm_per_kelvin,
}
import ./harness { report, row_count }

// Row i's length, temperature and expansion rate, from one of two benches.
fn row(i: Int, is_metric: Bool) -> [Quantity; 3] {
  (noise, drift) = (i * 7919 % 2001 - 1000, i * 31 % 201 - 100)
  if is_metric {
    [
      Quantity(Fraction(10_160_000 + noise, 100_000), millimeter),
      Quantity(Fraction(2000 + drift, 100), celsius),
      Quantity(Fraction(115, 10), ppm_per_kelvin),
    ]
  } else {
    [
      Quantity(Fraction(4_000_000 + noise, 1_000_000), inch),
      Quantity(Fraction(6800 + drift, 100), fahrenheit),
      Quantity(Fraction(64, 10), ppm_per_fahrenheit),
    ]
  }
}

fn laboratory() -> Machine {
  var machine = Machine()
  machine.define("at 20", (edit f) => {
    (length, temperature, rate) = (f.input(), f.input(), f.input())
    warming = f.subtract(temperature, f.constant(Quantity.parse("20", celsius)))
    one = f.constant(Quantity.parse("1", number))
    f.multiply(length, f.subtract(one, f.multiply(rate, warming)))
  })

  machine.define("total error", (edit f) => {
    total = f.variable(f.constant(Quantity.parse("0", millimeter)))
    nominal = f.constant(Quantity.parse("4", inch))
    f.for_each_row(3, (edit pass, cells) => {
      pass.set(total, pass.add(total, pass.subtract(pass.call("at 20", cells), nominal)))
    })

    total
  })

  machine
}

fn main() {
  count = row_count()
  for mix in ["metric", "inch", "alternating"] {
    var machine = laboratory(), batch = List<Quantity>()
    for i in 0..count {
      batch.extend(row(i, mix == "metric" or (mix == "alternating" and i % 2 == 0)))
    }

    report("{mix}, last", () => machine.run_rows("at 20", batch, micrometer)[count - 1])
    report("{mix}, total", () => machine.run("total error", [], micrometer, batch))
    Console.print("{mix}, factors: {machine.factors_computed()}")
  }
}
