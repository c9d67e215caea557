// Times a certificate's figures for a million rows, or as many as the argument says. Each length is
// corrected to 20 °C by a quotient, so no two have the same denominator until they're rounded.
import gauge { Builder, Fraction, Machine, Operand, PackedBatch, Quantity, Unit }
import gauge/units { celsius, fahrenheit, inch, millimeter, nanometer, number, ppm_per_kelvin }
import ./harness { report, row_count }

// Row i's length and temperature. Two benches take turns.
fn row(i: Int) -> [Quantity; 2] {
  (noise, drift) = (i * 7919 % 2001 - 1000, i * 31 % 201 - 100)
  if i % 2 == 0 {
    [
      Quantity(Fraction(10_000_000 + noise, 100_000), millimeter),
      Quantity(Fraction(2000 + drift, 100), celsius),
    ]
  } else {
    [
      Quantity(Fraction(3_937_008 + noise, 1_000_000), inch),
      Quantity(Fraction(6800 + drift, 100), fahrenheit),
    ]
  }
}

fn q(amount: Str, unit: Unit) -> Quantity { Quantity.parse(amount, unit) }

fn length_at_20(edit f: Builder) -> Operand {
  (length, warming) = (f.input(), f.subtract(f.input(), f.constant(q("20", celsius))))
  growth = f.multiply(f.constant(q("11.5", ppm_per_kelvin)), warming)
  corrected = f.divide(length, f.add(f.constant(q("1", number)), growth))
  f.round(corrected, q("0.001", nanometer), :nearest)
}

fn laboratory() -> Machine {
  var machine = Machine()
  machine.define("at 20", length_at_20)
  machine.define("total", (edit f) => {
    total = f.variable(f.constant(q("0", nanometer)))
    f.for_each_row(2, (edit pass, cells) => {
      pass.set(total, pass.add(total, pass.call("at 20", cells)))
    })

    total
  })

  machine.define("uncertainty", (edit f) => {
    error = f.subtract(f.call("at 20", [f.input(), f.input()]), f.constant(q("100", millimeter)))
    f.combine([error, f.constant(q("1e-6", inch))], q("0.1", nanometer), :up)
  })

  machine
}

fn shown(nanometers: Fraction) -> Text { "{nanometers.decimal(3)} nm" }

fn main() {
  count = row_count()
  var machine = laboratory(), batch = List<Quantity>()
  for i in 0..count { batch.extend(row(i)) }
  packed = PackedBatch.of(batch)

  report("total, as a list", () => shown(machine.run("total", [], nanometer, batch)))
  report("total, packed", () => shown(machine.run_packed("total", [], nanometer, packed)))
  report("last length", () => shown(machine.run_packed_rows("at 20", packed, nanometer)[count - 1]))
  report(
    "last uncertainty",
    () => shown(machine.run_rows("uncertainty", batch, nanometer)[count - 1]),
  )
}
