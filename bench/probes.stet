// Times loops that sum up several probes' deviations, on a million rows or as many as the argument
// says. It fails if one takes much longer than it would with its rows taken one at a time.
import gauge { Builder, Fraction, Machine, Operand, PackedBatch, Quantity, Unit, Width }
import gauge/units { microinch, micrometer, number }
import ./draws { Draws }
import ./harness { row_count }
import ./pace

data Summary {
  name: Str,
  probes: Width = 8,
  counts: Size = 4,
  // The first count also goes up when the second probe is above the last value that was kept.
  compares_last: Bool = false,
  // Each row has one unit, and its values have no trailing zeros.
  has_unit_per_row: Bool = false,
}

const summaries = [
  Summary { name: "eight probes" },
  Summary { name: "no counts", counts: 0 },
  Summary { name: "compared with the last", compares_last: true },
  Summary { name: "a unit for each row", has_unit_per_row: true },
  Summary { name: "four probes", probes: 4 },
]

fn Summary.batch(self, rows: Size) -> List<Quantity> {
  var draws = Draws {}, is_metric = true
  List.filled_by(rows * @probes, i => {
    s = draws.next()
    if i % @probes == 0 or not @has_unit_per_row { is_metric = s % 2 == 0 }
    (text, unit) = if is_metric {
      (Fraction(s / 2 % 1001 - 500, 100).decimal(2), micrometer)
    } else {
      (Fraction(s / 2 % 3937 - 1968, 10).decimal(1), microinch)
    }

    trimmed = text.trim_suffix("0").trim_suffix("0").trim_suffix(".")
    Quantity.parse(if @has_unit_per_row { trimmed } else { text }, unit)
  })
}

// What a summary finds out about the first probe.
table Figure | unit: Unit {
  highest    | micrometer
  lowest     | micrometer
  last       | micrometer
  count      | number
}

fn Summary.build(self, edit f: Builder, figure: Figure, is_plain: Bool) -> Operand {
  zero = f.constant(Quantity.parse("0", micrometer))
  tolerance = f.constant(Quantity.parse("4.5", micrometer))
  (nothing, one) =
    (f.constant(Quantity.parse("0", number)), f.constant(Quantity.parse("1", number)))
  highs = List.filled_by(@probes, _ => f.variable(zero))
  lows = List.filled_by(@probes, _ => f.variable(zero))
  overs = List.filled_by(@counts, _ => f.variable(nothing))
  last = f.variable(zero)
  f.for_each_row(@probes, (edit pass, row) => {
    for i, x in row {
      pass.when(x, :greater, highs[i], (edit then) => then.set(highs[i], x))
      pass.when(x, :less, lows[i], (edit then) => then.set(lows[i], x))
    }

    for i, over in overs {
      pass.when(row[i], :greater, zero, (edit then) => then.set(over, then.add(over, one)))
    }

    if @compares_last {
      pass.when(row[1], :greater, last, (edit then) => then.set(overs[0], then.add(overs[0], one)))
    }

    pass.when(row[0], :greater, tolerance, (edit then) => then.set(last, row[0]))
    if is_plain { _ = pass.absolute(last) }
  })

  match figure {
    :highest => highs[0]
    :lowest => lows[0]
    :last => last
    :count => overs.first() else nothing
  }
}

fn main() {
  rows = row_count()
  for summary in summaries {
    batch = summary.batch(rows)
    packed = PackedBatch.of(batch)
    for figure in Figure.all {
      var machine = Machine()
      machine.define("loop", (edit f) => summary.build(edit f, figure, is_plain: false))
      machine.define("plain", (edit f) => summary.build(edit f, figure, is_plain: true))
      label = "{summary.name}, {figure.name}"

      // The figures come from the same loop, so half of them are timed in each form.
      found = if figure is :highest | :last {
        pace.compare(label, name => machine.run(name, [], figure.unit, batch))
      } else {
        pace.compare(label, name => machine.run_packed(name, [], figure.unit, packed))
      }

      Console.print("{label}: {found}")
    }
  }
}
